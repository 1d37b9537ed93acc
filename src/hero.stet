// The hero's part of a turn, translated from game.asm. The comments name its labels.
import ./buttons { Buttons }
import ./game
import ./level { Level, lookup_cycles }
import ./memory { Memory, signed_word }
import ./tables
import ./terrain { Terrain }

const left = 1
const right = 2
pub const up = 4
pub const down = 8
const button_a = 16
const button_b = 32

// Walls keep the hero inside the level, and the speeds have limits.
type X = Int where 24 <= it < level.width - 24
type Y = Int where -1024 <= it < 1024
type SpeedX = Int where -14 <= it <= 14
type SpeedY = Int where -22 <= it <= 28

pub data Hero {
  x: X,
  y: Y,
  speed_x: SpeedX,
  speed_y: SpeedY,
  is_on_ground: Bool,
  last_pad: Buttons,
}

pub inline fn Hero.read(state: Memory) -> Hero {
  Hero {
    x: signed_word(state, game.hero_x),
    y: signed_word(state, game.hero_y),
    speed_x: signed_word(state, game.speed_x),
    speed_y: signed_word(state, game.speed_y),
    is_on_ground: state[game.on_ground] != 0,
    last_pad: state[game.last_pad],
  }
}

// What's stored even in a turn that kills the hero.
pub inline fn Hero.write_footing(self, edit state: Memory) {
  state[game.on_ground] = u8(Int(@is_on_ground))
  state[game.last_pad] = @last_pad
}

// Whether just one of Left and Right is held.
pub fn steers(held: Buttons) -> Bool { ((held ^ (held >> 1)) & left) != 0 }

pub fn face(edit state: Memory, held: Buttons) {
  if steers(held) { state[game.faces_left] = held & left }
}

const goals: [SpeedX; 64] = tables.of(held => goal(Buttons(held)))

fn goal(held: Buttons) -> SpeedX {
  pace = if held < button_b { 8 } else { 14 }
  if not steers(held) { 0 } else if (held & right) != 0 { pace } else { -pace }
}

pub data Move { hero: Hero, has_jumped: Bool, cycles: Int }

// From turn to touch.
pub inline fn Hero.moved(self, held: Buttons, stage: Level) -> Move {
  // steer and accelerate
  aim = goals[held]
  var speed_x: Int = @speed_x + Int(@speed_x < aim) - Int(@speed_x > aim)
  var cycles = 13 + Int(held >= button_b) + 2 * Int((held & (left | right)) != right)
  cycles += 2 * Int(@speed_x != aim) + Int(@speed_x > aim)

  // move_across
  front = @x + speed_x + if speed_x < 0 { -24 } else { 24 }
  cycles += 4 + Int(speed_x < 0) + Int(front >= 0)
  var is_blocked = true
  if 0 <= front < level.width {
    at_feet = stage.is_solid(front, @y - 1)
    is_blocked = at_feet | stage.is_solid(front, @y - 56)
    cycles += 2 + lookup_cycles(@y - 1) + if at_feet { 0 } else { 2 + lookup_cycles(@y - 56) }
  }

  if is_blocked { speed_x = 0 }

  cycles += 2 - Int(is_blocked)
  x = @x + speed_x

  // take_off and gravity
  is_fresh_press = (held & ~@last_pad & button_a) != 0
  has_jumped = is_fresh_press & @is_on_ground
  holds_a = (held & button_a) != 0
  var speed_y: Int = (if has_jumped { -22 } else { @speed_y }) + 2 + Int(held & down) / 2
  floats = holds_a & (speed_y < 1)
  speed_y -= Int(floats)
  cycles += 11 + 2 * Int(is_fresh_press) + 7 * Int(has_jumped) + Int((held & down) != 0)
  cycles += Int(holds_a) + Int(floats) + Int(speed_y >= 28)
  speed_y = min(speed_y, 28)

  // move_down
  var y: Int = @y + speed_y, is_on_ground = false
  edge = if speed_y < 0 { y - 56 } else { y }
  at_left = stage.is_solid(x - 24, edge)
  cycles += 4 + Int(speed_y < 0) + (2 + lookup_cycles(edge)) * (2 - Int(at_left))
  if at_left | stage.is_solid(x + 24, edge) {
    is_on_ground = speed_y >= 0
    y = (edge & -64) + if is_on_ground { 0 } else { 120 }
    speed_y = 0
    cycles += 4 + 2 * Int(is_on_ground)
  }

  Move { hero: Hero { x, y, speed_x, speed_y, is_on_ground, last_pad: held }, has_jumped, cycles }
}

// The next speed, by the buttons and the last speed.
type StoredSpeedX = i8 where -14 <= it <= 14

const next_speeds_x: [StoredSpeedX; 64 * 32] = tables.of(index => {
  speed = (index % 32 - 16).clamp(-14, 14)
  StoredSpeedX(speed + (goals[index / 32] - speed).sign())
})

type StoredSpeedY = i8 where -22 <= it <= 28

const next_speeds_y: [StoredSpeedY; 4 * 64] = tables.of(index => {
  held = index / 64 * down
  speed = index % 64 - 22 + 2 + (held & down) / 2
  StoredSpeedY(min(speed - Int(held >= button_a and speed < 1), 28))
})

// The rows that a hero at each height can hit a wall in.
const body_rows: [u32; 2048] =
  tables.of(index => level.row_bit(index - 1024 - 1) | level.row_bit(index - 1024 - 56))

// The same as `moved`, but from tables, and without counting cycles.
pub inline fn Hero.glided(self, held: Buttons, land: Terrain, on_jump: fn()) -> Hero {
  var speed_x: Int = next_speeds_x[Int(held) * 32 + 16 + @speed_x]
  var x = @x + speed_x
  var solids = land.strips[x >> 3].solids()
  if (land.strips[x >> 3].sides[Int(speed_x < 0)] & body_rows[@y + 1024]) != 0 {
    (x, speed_x, solids) = (@x, 0, land.strips[@x >> 3].solids())
  }

  next = Hero { ..self, x, speed_x, last_pad: held }
  var speed_y: Int = @speed_y
  if @is_on_ground {
    if (held & ~@last_pad & button_a) != 0 {
      on_jump()
      speed_y = -22
    } else if level.has_row(solids, @y) {
      return next
    }
  }

  speed_y = next_speeds_y[Int(held & (down | button_a)) * 8 + 22 + speed_y]
  y = @y + speed_y
  if speed_y < 0 {
    if level.has_row(solids, y - 56) {
      return Hero { ..next, y: ((y - 56) & -64) + 120, speed_y: 0, is_on_ground: false }
    }
  } else if level.has_row(solids, y) {
    return Hero { ..next, y: y & -64, speed_y: 0, is_on_ground: true }
  }

  Hero { ..next, y, speed_y, is_on_ground: false }
}

pub inline fn Hero.has_fallen(self) -> Bool { @y >= level.height + 128 }

// The spikes, coin or door that the hero is on, or else sky.
pub inline fn Hero.touched(self, stage: Level, state: Memory) -> u8 {
  if stage.had_item(@x, @y - 24) { state[level.tile_address(@x, @y - 24)] } else { level.sky }
}

// The left edge of what's on the screen.
pub inline fn Hero.camera(self) -> Int { camera_at(@x) }
pub inline fn camera_at(x: Int) -> Int { (x - 384).clamp(0, level.width - 1024) & -16 }
