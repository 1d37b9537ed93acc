// Plays a stretch of quiet turns, in which the hero and the same few enemies only move. That's
// most turns. None of them can lag, and each overwrites the sprites and the registers of the one
// before, so they needn't be timed and only the last is drawn.
import ./buttons { Buttons }
import ./enemy { Enemy }
import ./game
import ./hero { Hero }
import ./level
import ./machine { cycles_per_frame }
import ./memory { Memory }
import ./sound
import ./terrain
import ./turn

// The most cycles that a quiet turn takes without enemies, and for each kind of enemy.
const max_base_cycles = 189
const max_distant_cycles = 6
const max_squashed_cycles = 8
const max_walking_cycles = 64

// The enemies as they are now.
type Surroundings {
  walkers: [Int; 2] = [0; 2],  // The addresses of those that move. Any more could cause lag.
  walker_count: Int = 0,
  last_in_range: Int? = none,
  // While the camera is between these, none of the others comes into range or leaves it.
  min_camera: Int = 0,
  max_camera: Int = level.width,
}

// Returns none if a turn could lag.
inline fn survey(state: Memory, camera: Int) -> Surroundings? {
  var around = Surroundings {}, cycles = max_base_cycles
  for address in game.enemies..enemy.end(state) by enemy.size {
    found = Enemy.read(state, address)
    first_camera = Int(found.x) - enemy.range_ahead + 1
    last_camera = Int(found.x) + enemy.range_behind
    if camera < first_camera {
      around.max_camera = min(around.max_camera, first_camera - 1)
      cycles += max_distant_cycles
    } else if camera > last_camera {
      around.min_camera = max(around.min_camera, last_camera + 1)
      cycles += max_distant_cycles
    } else if found.speed == 0 {
      around.min_camera = max(around.min_camera, first_camera)
      around.max_camera = min(around.max_camera, last_camera)
      around.last_in_range = address
      cycles += max_squashed_cycles
    } else {
      if around.walker_count == around.walkers.size { return none }
      around.walkers[around.walker_count] = address
      around.walker_count += 1
      around.last_in_range = address
      cycles += max_walking_cycles
    }
  }

  if cycles <= cycles_per_frame { around } else { none }
}

// Starts between turns, and stops before the first that isn't quiet. Returns how many it played.
pub fn play(edit state: Memory, inputs: [Buttons]) -> Size {
  around = survey(state, Hero.read(state).camera()) else return 0
  match around.walker_count {
    0 => play_among<0>(edit state, inputs, around)
    1 => play_among<1>(edit state, inputs, around)
    else => play_among<2>(edit state, inputs, around)
  }
}

// There's a copy for each number of walkers, so that they can stay in registers.
simd fn play_among<count>(edit state: Memory, inputs: [Buttons], around: Surroundings) -> Size {
  land = terrain.current(state)
  var player = Hero.read(state), walkers = [Enemy { x: 0, y: 0, speed: 0 }; count]
  var patrols = [terrain.Patrol { left: 0, right: 0 }; count]
  for number in 0..count {
    walkers[number] = Enemy.read(state, around.walkers[number])
    patrols[number] = land.patrols[(around.walkers[number] - game.enemies) / enemy.size]
  }

  var played = 0, last_beep = 0
  while played < inputs.size {
    var has_jumped = false
    moved = player.glided(inputs[played], land, () => { has_jumped = true })
    strip = land.strips[moved.x >> 3]
    if level.has_row(strip.items, moved.y - 24) {
      if moved.has_fallen() or moved.touched(level.current(state), state) != level.sky { break }
    }

    if strip.camera < around.min_camera or strip.camera > around.max_camera { break }

    var walked = copy walkers, is_quiet = true
    for number in 0..count {
      walked[number] = patrols[number].step(walkers[number])
      if not walkers[number].is_in_range(strip.camera) or walked[number].touches(moved) {
        is_quiet = false
        break
      }
    }

    if not is_quiet { break }
    if has_jumped {
      sound.skip(edit state, :effect, played - last_beep)
      turn.beep(edit state, turn.jump_note)
      last_beep = played
    }

    (player, walkers) = (moved, walked)
    played += 1
  }

  if played == 0 { return 0 }
  if inputs[..played].last_where(hero.steers) is some(held) { hero.face(edit state, held) }
  player.write_footing(edit state)
  for number in 0..count {
    walkers[number].write(edit state, around.walkers[number])
    turn.draw_enemy(edit state, number, walkers[number], player.camera())
  }

  if around.last_in_range is some(address) {
    turn.set_register(edit state, 6, Enemy.read(state, address).speed)
  }

  clock = state.load_le16(game.tune_clock)
  turn.finish(edit state, player, count, clock +% u16.wrap(played - 1))
  play_tune(edit state, clock, played)
  sound.skip(edit state, :effect, played - last_beep)
  sound.skip(edit state, :noise, played)
  played
}

fn play_tune(edit state: Memory, clock: u16, turns: Size) {
  at = sound.Channel.music.address
  var last_note = 0
  for now in (-Int(clock)).floor_mod(turn.turns_per_note)..turns by turn.turns_per_note {
    sound.skip(edit state, :music, now - last_note)
    state[at..at + 3].copy_from([turn.note_at(clock +% u16.wrap(now)), turn.note_volume, 1])
    last_note = now
  }

  sound.skip(edit state, :music, turns - last_note)
}
