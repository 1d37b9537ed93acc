// Plays many frames quickly, with the very result of calling `Machine.play` for each. It only works
// on a console that has been played from power-on, since it relies on what the game can do.
import ./buttons { Buttons }
import ./coast
import ./game
import ./lag { Lag }
import ./level
import ./machine { Machine, cycles_per_frame }
import ./memory
import ./turn

// Even with every enemy of a level on the screen, a turn is over in fewer frames than this.
const turn_limit = 5

// If it isn't, the next frames have to be played slowly, an instruction at a time.
pub fn is_between_turns(console: Machine) -> Bool {
  console.state.load_le16(memory.program_counter) == game.turn_start
}

// Plays at least `wanted` of the inputs, and goes on to the end of that turn if there are enough.
// Adds the frames that ignored input to `found`.
pub fn play(edit console: Machine, inputs: [Buttons], wanted: Size, edit found: Lag) {
  require wanted <= inputs.size

  start = console.frame()
  while console.frame() - start < wanted {
    if is_between_turns(console) {
      quiet = coast.play(edit console.state, inputs[console.frame() - start..wanted])
      if quiet > 0 { count_frames(edit console, quiet, lag: 0) }
    }

    done = console.frame() - start
    if done == wanted { break }
    lag_before = console.lag_count()
    play_turn(edit console, inputs[done..])
    lag = console.lag_count() - lag_before
    if lag > 0 { found.add(console.frame() - lag + 1, console.frame()) }
  }
}

// Plays at least a frame. Only the first can read the pad.
fn play_turn(edit console: Machine, inputs: [Buttons]) {
  if is_between_turns(console) {
    if inputs.size >= turn_limit {
      if try_turn(edit console, inputs[0], inputs.size) { return }
    } else {
      before = copy console
      if try_turn(edit console, inputs[0], inputs.size) { return }
      console = before
    }
  }

  console.play(inputs[0])
}

// Returns false if the turn is left to the processor. If that's for lack of frames, it has spoiled
// the console.
fn try_turn(edit console: Machine, held: Buttons, max_frames: Size) -> Bool {
  var timer = turn.Timer {}
  ending = turn.play(edit console.state, held, edit timer)
  spare = max_frames * cycles_per_frame - timer.cycles
  match ending {
    :waits if spare >= 0 => {}
    :dies if spare >= level.setup_cycles => timer.cycles += level.load(edit console.state, spare)
    else => return false
  }

  frames = timer.cycles.ceil_div(cycles_per_frame)
  timer.sound_until(edit console.state, frames)
  count_frames(edit console, frames, lag: frames - 1)
  true
}

// Those that lagged are the last.
fn count_frames(edit console: Machine, frames: Int, lag: Int) {
  console.state.store_le32(memory.frame_count, u32(console.frame() + frames))
  console.state.store_le32(memory.lag_count, u32(console.lag_count() + lag))
  console.state[memory.ignored_input] = u8(Int(lag > 0))
}
