// One turn of the game, translated from game.asm. It leaves every byte as the processor would, even
// the registers, and counts the same cycles, since those decide which frames lag. The comments name
// the labels in game.asm.
import ./buttons { Buttons }
import ./enemy { Enemy }
import ./game
import ./hero { Hero }
import ./level { lookup_cycles }
import ./machine { cycles_per_frame }
import ./memory { Memory }
import ./sound { Channel }

// The time since a turn began. The sound chip is only moved on when something depends on it.
pub data Timer { cycles: Int = 0, frames_sounded: Int = 0 }

pub fn Timer.sound_until(edit self, edit state: Memory, frames: Int) {
  if frames == @frames_sounded { return }
  for channel in Channel.all { sound.skip(edit state, channel, frames - @frames_sounded) }
  @frames_sounded = frames
}

// Passes so many instructions, and then one that writes to the sound chip.
inline fn Timer.write_sound(edit self, edit state: Memory, after: Int, address: Int, bytes: [u8]) {
  @cycles += after
  @sound_until(edit state, @cycles / cycles_per_frame)
  state[address..address + bytes.size].copy_from(bytes)
  @cycles += 1
}

// After a death the level has to be loaded. A turn that opens a door is left to the processor.
pub type Ending = waits | dies | not_played

pub fn play(edit state: Memory, held: Buttons, edit timer: Timer) -> Ending {
  stage = level.current(state)
  move = Hero.read(state).moved(held, stage)
  var player = copy move.hero
  touched = player.touched(stage, state)
  if touched == 'D' and (held & (hero.up | hero.down)) == hero.up { return :not_played }

  hero.face(edit state, held)
  player.write_footing(edit state)
  if move.has_jumped { beep(edit state, jump_note) }

  // touch
  timer.cycles = move.cycles + 2
  if player.has_fallen() { return die(edit state, player, edit timer) }
  timer.cycles += 3 + lookup_cycles(player.y - 24)
  if touched == '^' {
    set_register(edit state, 4, level.tile_address(player.x, player.y - 24))
    return die(edit state, player, edit timer)
  }

  if touched == 'o' {
    state[level.tile_address(player.x, player.y - 24)] = level.sky
    increment(edit state, game.coins)
    beep(edit state, coin_note)
    timer.cycles += 12
  }

  // camera
  timer.cycles += 8 + Int(player.x < 384) + Int(player.x - 384 >= level.width - 1024)
  sprites = move_enemies(edit state, edit player, edit timer)
    else return die(edit state, player, edit timer)

  // draw_hero, and the tune
  clock = state.load_le16(game.tune_clock)
  finish(edit state, player, sprites, clock)
  timer.cycles += 32 + Int((player.x & 64) != 0)
  if clock % turns_per_note == 0 {
    timer.write_sound(edit state, 3, Channel.music.address, [note_at(clock)])
    timer.write_sound(edit state, 1, Channel.music.address + sound.volume, [note_volume, 1])
    timer.cycles += 1
  }

  timer.cycles += 1
  :waits
}

// Returns how many it drew, or none if one has killed the hero.
inline fn move_enemies(edit state: Memory, edit player: Hero, edit timer: Timer) -> Int? {
  camera = player.camera()
  var sprites = 0
  for address in game.enemies..enemy.end(state) by enemy.size {
    found = Enemy.read(state, address)
    if not found.is_in_range(camera) {
      timer.cycles += 5 + Int(found.x > camera)
      continue
    }

    timer.cycles += 8
    set_register(edit state, 6, 0)
    if found.speed == 0 { continue }

    walker = found.walked(state)
    walker.write(edit state, address)
    set_register(edit state, 6, walker.speed)
    has_floor = found.has_floor(state)
    timer.cycles += 20 + 14 * Int(has_floor) + 2 * Int(walker.speed != found.speed)
    timer.cycles += walker.sides_tested(player)
    if not walker.touches(player) {
      draw_enemy(edit state, sprites, walker, camera)
      sprites += 1
      timer.cycles += 16
    } else if player.speed_y >= 1 and player.y < Int(walker.y) - 12 {
      player.speed_y = -18
      Enemy { ..walker, speed: 0 }.write(edit state, address)
      crunch(edit state, edit timer, after: 7, fade: 3)
    } else {
      timer.cycles += 1 + Int(player.speed_y >= 1)
      set_register(edit state, 4, found.floor_ahead() - memory.map_columns * Int(has_floor))
      set_register(edit state, 13, camera)
      set_register(edit state, 14, memory.sprites + sprites * memory.sprite_size)
      return none
    }
  }

  timer.cycles += 3
  sprites
}

// This leaves the registers that the loader sets in its first `level.setup_cycles`.
fn die(edit state: Memory, player: Hero, edit timer: Timer) -> Ending {
  increment(edit state, game.deaths)
  crunch(edit state, edit timer, after: 5, fade: 1)
  set_hero_registers(edit state, player)
  set_register(edit state, 15, game.after_death_crunch)
  :dies
}

// Counts the call, its return, and the jump after that.
fn crunch(edit state: Memory, edit timer: Timer, after: Int, fade: u8) {
  timer.write_sound(edit state, after, Channel.noise.address + sound.fade, [fade])
  timer.write_sound(edit state, 1, Channel.noise.address + sound.volume, [15])
  timer.cycles += 2
}

pub const jump_note = 72
const coin_note = 88
pub const turns_per_note = 8
pub const note_volume = 12

// A beep always comes in a turn's first frame.
pub fn beep(edit state: Memory, note: u8) {
  at = Channel.effect.address
  state[at..at + 3].copy_from([note, 15, 1])
}

pub fn note_at(clock: u16) -> u8 {
  game.cartridge.rom[game.tune - memory.rom + Int(clock) / turns_per_note % 16]
}

// Stores and draws the hero after so many enemies, and leaves the processor waiting. `clock` is the
// tune's at the start of the turn.
pub inline fn finish(edit state: Memory, player: Hero, sprites: Int, clock: u16) {
  camera = player.camera()
  pattern: Int = if (player.x & 64) == 0 { 'h' } else { 'i' }
  faces_left = Int(state[game.faces_left])
  state.store_le64(game.hero_x, words(player.x, player.y, player.speed_x, player.speed_y))
  draw(edit state, sprites, player.x - camera, player.y, pattern, faces_left)
  state[memory.sprite_count] = u8(sprites + 1)
  state.store_le16(memory.scroll, u16(camera >> 4))
  state.store_le16(game.tune_clock, clock +% 1)

  end = enemy.end(state)
  last_read = if end == game.enemies { game.on_ground } else { end - enemy.size }
  scratch = if clock % turns_per_note == 0 { 0x100 + note_volume } else { Int(clock) }
  beat = (Int(clock) + 1) % turns_per_note
  state.store_le64(register(1), words(scratch, beat, pattern, faces_left))
  set_register(edit state, 5, state.load_le16(last_read))
  set_register(edit state, 7, end)
  set_hero_registers(edit state, player)
  set_register(edit state, 13, camera >> 4)
  set_register(edit state, 14, sprites + 1)
  set_register(edit state, 15, game.after_hero_sprite)
}

pub inline fn draw_enemy(edit state: Memory, number: Int, walker: Enemy, camera: Int) {
  draw(edit state, number, Int(walker.x) - camera, walker.y, 'e', Int(walker.x) & 32)
}

// add_sprite
inline fn draw(edit state: Memory, number: Int, x: Int, y: Int, pattern: Int, mirror: Int) {
  sprite = words((x - 32) >> 4, (y - 64) >> 4, pattern, mirror)
  state.store_le64(memory.sprites + number * memory.sprite_size, sprite)
}

inline fn set_hero_registers(edit state: Memory, player: Hero) {
  state.store_le64(register(8), words(player.x, player.y, player.speed_x, player.speed_y))
  set_register(edit state, 12, player.last_pad & (hero.up | hero.down))
}

fn register(number: Int) -> Int { memory.registers + 2 * number }

pub inline fn set_register(edit state: Memory, number: Int, value: Int) {
  state.store_le16(register(number), u16.wrap(value))
}

fn increment(edit state: Memory, address: Int) {
  state.store_le16(address, state.load_le16(address) +% 1)
}

// Four of the console's words, as they'd be in memory.
inline fn words(a: Int, b: Int, c: Int, d: Int) -> u64 {
  u64(u16.wrap(a)) | (u64(u16.wrap(b)) << 16) | (u64(u16.wrap(c)) << 32) | (u64(u16.wrap(d)) << 48)
}
