// An enemy's part of a turn, translated from game.asm.
import ./game
import ./hero { Hero }
import ./level
import ./memory { Memory }

pub const size = 6

// How far from the camera's left edge an enemy is still moved.
pub const range_behind = 64
pub const range_ahead = 1088

// Its speed is 0 once it's squashed.
pub data Enemy { x: i16, y: i16, speed: i16 }

pub inline fn Enemy.read(state: Memory, address: Int) -> Enemy {
  Enemy {
    x: i16.wrap(state.load_le16(address)),
    y: i16.wrap(state.load_le16(address + 2)),
    speed: i16.wrap(state.load_le16(address + 4)),
  }
}

pub inline fn Enemy.write(self, edit state: Memory, address: Int) {
  state.store_le16(address, u16.wrap(@x))
  state.store_le16(address + 4, u16.wrap(@speed))
}

// The address after the last enemy's.
pub fn end(state: Memory) -> Int { state[game.enemies_end] }

pub inline fn Enemy.is_in_range(self, camera: Int) -> Bool {
  -range_behind <= Int(@x) - camera < range_ahead
}

// The address of the floor in front of it. At the level's edge, that's a tile of the row above.
pub inline fn Enemy.floor_ahead(self) -> Int { level.tile_address(Int(@x) + 8 * Int(@speed), @y) }

pub inline fn Enemy.has_floor(self, state: Memory) -> Bool { state[@floor_ahead()] < level.sky }

pub inline fn Enemy.walked(self, state: Memory) -> Enemy {
  var speed = @speed
  if not @has_floor(state) or state[@floor_ahead() - memory.map_columns] < level.sky {
    speed = -speed
  }

  Enemy { x: @x + speed, y: @y, speed }
}

pub inline fn Enemy.touches(self, player: Hero) -> Bool {
  -48 <= player.x - @x <= 48 and -48 <= player.y - @y < 48
}

// The game tests the hero against the four sides in turn.
pub inline fn Enemy.sides_tested(self, player: Hero) -> Int {
  (across, down) = (player.x - @x, player.y - @y)
  if across < -48 { 1 } else if across > 48 { 2 } else if down < -48 { 3 } else { 4 }
}
