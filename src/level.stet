// The game's levels, and loading one without running its thousands of instructions. The cartridge's
// own loader is run while the editor is built, and what it did is played back.
import ./game
import ./memory { Memory }
import ./processor { Processor }

// Positions are in sixteenths of a pixel, so a tile is 64 across.
pub const width = 64 * memory.map_columns
pub const height = 64 * memory.map_rows
pub const sky: u8 = '.'

// A bit for each row of each column. Rows above and below the map fall on the spare bits.
type Tiles = [u32; memory.map_columns]

pub data Level {
  solids: Tiles,
  items: Tiles,  // Spikes, coins and doors.
  loaded: Memory,
  checkpoints: List<Checkpoint>,  // There's one every `checkpoint_cycles`, and one at the end.
  cycles: Size,                   // How long it takes to load, with the `wait` that follows.
}

// How far the loader has got. It only uses the first eight registers.
pub data Checkpoint {
  registers: [u16; 8],
  counter: u16,
  map_end: u16,
  enemies_end: u16,
  hero_x: u16,
  hero_y: u16,
}

const checkpoint_cycles = 32

// By this time, the loader has set each register that it uses.
pub const setup_cycles = checkpoint_cycles

pub const levels: List<Level> = List.filled_by(game.address("last_level") + 1, recorded)

pub fn current(state: Memory) -> read Level { levels[state[game.level]] }

pub inline fn Level.is_solid(self, x: Int, y: Int) -> Bool { has_tile(@solids, x, y) }

// A coin that was there may have been taken.
pub inline fn Level.had_item(self, x: Int, y: Int) -> Bool { has_tile(@items, x, y) }

inline fn has_tile(tiles: Tiles, x: Int, y: Int) -> Bool { has_row(tiles[x >> 6], y) }

pub inline fn has_row(rows: u32, y: Int) -> Bool { ((rows >> ((y >> 6) & 31)) & 1) == 1 }
pub fn row_bit(y: Int) -> u32 { u32(1) << ((y >> 6) & 31) }

pub inline fn tile_address(x: Int, y: Int) -> Int {
  memory.map + (y >> 6) * memory.map_columns + (x >> 6)
}

// How long a call of the game's tile_at takes.
pub inline fn lookup_cycles(y: Int) -> Int {
  if y < 0 { 4 } else if y >= height { 5 } else { 12 }
}

fn tiles_where(state: Memory, is_wanted: fn(u8) -> Bool) -> Tiles {
  var tiles: Tiles = [0; memory.map_columns]
  for index, tile in state[memory.map..memory.map + memory.map_rows * memory.map_columns] {
    if is_wanted(tile) {
      tiles[index % memory.map_columns] |= u32(1) << (index / memory.map_columns)
    }
  }

  tiles
}

fn recorded(number: Int) -> Level {
  var state: Memory = [0; memory.size], checkpoints = List<Checkpoint>(), cycles = 0
  state[game.level] = u8(number)
  var cpu = Processor.resume(state, 0)
  var map_end = u16(memory.map), enemies_end = u16(game.enemies)
  while cpu.counter != game.turn_start {
    cpu.cycles_left = checkpoint_cycles
    _ = cpu.run(game.cartridge, edit state)
    cycles += checkpoint_cycles - cpu.cycles_left
    var registers = [u16(0); 8]
    registers.copy_from(cpu.registers[..8])

    // No tile is 0, and nor is any word of an enemy.
    while state[map_end] != 0 { map_end += 1 }
    while state.load_le16(enemies_end) != 0 { enemies_end += 2 }

    checkpoints.push(Checkpoint {
      registers,
      counter: cpu.counter,
      map_end,
      enemies_end,
      hero_x: state.load_le16(game.hero_x),
      hero_y: state.load_le16(game.hero_y),
    })
  }

  solids = tiles_where(state, tile => tile < sky)
  items = tiles_where(state, tile => tile is '^' | 'o' | 'D')
  Level { solids, items, loaded: state, checkpoints, cycles }
}

// Does what the processor would from the label load_level, until it waits or has run for this many
// cycles. Returns how many it used.
pub fn load(edit state: Memory, cycles: Size) -> Size {
  level = current(state)
  if cycles >= level.cycles {
    level.skip_to(level.checkpoints[level.checkpoints.size - 1], edit state)
    state.store_le16(game.enemies_end, level.loaded.load_le16(game.enemies_end))
    return level.cycles
  }

  // The last two instructions are left out, because a checkpoint doesn't have `game.enemies_end`.
  passed = min(cycles, level.cycles - 2) / checkpoint_cycles
  state.store_le16(memory.program_counter, game.load_level)
  if passed > 0 { level.skip_to(level.checkpoints[passed - 1], edit state) }
  var cpu = Processor.resume(state, cycles - passed * checkpoint_cycles)
  _ = cpu.run(game.cartridge, edit state)
  cpu.suspend(edit state)
  cycles
}

fn Level.skip_to(self, checkpoint: Checkpoint, edit state: Memory) {
  for cleared in [memory.scroll, game.speed_x, game.speed_y, game.on_ground, game.faces_left] {
    state.store_le16(cleared, 0)
  }

  state[memory.sprite_count] = 0
  state[memory.sky_color] = @loaded[memory.sky_color]
  state.store_le16(game.coins, state.load_le16(game.banked_coins))

  // These are 0 until the loader has come to the hero's tile.
  if checkpoint.hero_x != 0 { state.store_le16(game.hero_x, checkpoint.hero_x) }
  if checkpoint.hero_y != 0 { state.store_le16(game.hero_y, checkpoint.hero_y) }

  (map_end, enemies_end) = (checkpoint.map_end, checkpoint.enemies_end)
  state[memory.map..map_end].copy_from(@loaded[memory.map..map_end])
  state[game.enemies..enemies_end].copy_from(@loaded[game.enemies..enemies_end])
  for number in [1, 2, 3, 5, 6, 7] {
    state.store_le16(memory.registers + 2 * number, checkpoint.registers[number])
  }

  state.store_le16(memory.program_counter, checkpoint.counter)
}
