// Plays many frames quickly, with the very result of calling `Machine.play` for each. It only works
// on a console that has been played from power-on, since it relies on what the game can do.
part exactness

import ./buttons { Buttons }
import ./coast
import ./game
import ./lag { Lag }
import ./level
import ./machine { Machine, cycles_per_frame, fresh, is_fresh, lags, max_frames }
import ./memory
import ./turn

// Even with every enemy of a level on the screen, a turn is over in fewer frames than this.
const turn_limit = 5

// If it isn't, the next frames have to be played slowly, an instruction at a time.
pub fn is_between_turns(console: Machine) -> Bool {
  console.state.load_le16(memory.program_counter) == game.turn_start
}

// Plays at least `wanted` of the inputs, and goes on to the end of that turn if there are enough.
// Adds the frames that ignored input to `found`.
pub fn play(
  edit console: Machine,
  inputs: [Buttons],
  wanted: Size,
  edit found: Lag,
  run: ProofOnly<List<Buttons>>,
) {
  require wanted <= inputs.size
  proved require if is_exact() {
    is_next(console, inputs, run) and found.matches(run, console.frame())
  }

  claim found.first == old found.first
  claim if is_exact() {
    is_fresh(console, run) and found.matches(run, console.frame())
  }

  claim if is_exact() {
    wanted <= console.frame() - (old console).frame() <= inputs.size
  }

  start = console.frame()
  while console.frame() - start < wanted {
    done = console.frame() - start
    lag = play_step(edit console, inputs[done..], wanted - done, run)
    if lag > 0 { found.add(console.frame() - lag + 1, console.frame()) }
  }
}

// Plays at least one of the inputs. Returns how many frames ignored input, which are the last.
pub inline fn play_step(
  edit console: Machine,
  inputs: [Buttons],
  wanted: Size,
  run: ProofOnly<List<Buttons>>,
) -> Int {
  proved require if is_exact() { is_next(console, inputs, run) and 0 < wanted <= inputs.size }
  claim if is_exact() { is_step_of(run, (old console).frame(), console, result) }
  claim if is_exact() { 0 < console.frame() - (old console).frame() <= inputs.size }

  spec before = console
  lag = step(edit console, inputs, wanted)

  // This is where the assumption is used.
  prove stepped(before, inputs, wanted) == Step { console, lag }
  proof if is_exact() {
    exact_step_of(run, before.frame(), before.frame() + inputs.size, wanted)

    // This is all that it gives.
    prove processor_agrees(before, inputs, Step { console, lag })
  }

  lag
}

// Plays any quiet turns among the first `wanted` inputs, and then one more turn if it's wanted.
// Returns how many frames ignored input, which are the last. This is the only way into the
// translated game.
fn step(edit console: Machine, inputs: [Buttons], wanted: Size) -> Int {
  var quiet = 0
  if is_between_turns(console) {
    quiet = coast.play(edit console.state, inputs[..wanted])
    if quiet > 0 { count_frames(edit console, quiet, lag: 0) }
  }

  if quiet == wanted { return 0 }
  lag_before = console.lag_count()
  play_turn(edit console, inputs[quiet..])
  console.lag_count() - lag_before
}

// Plays at least a frame. Only the first can read the pad.
fn play_turn(edit console: Machine, inputs: [Buttons]) {
  if is_between_turns(console) {
    if inputs.size >= turn_limit {
      if try_turn(edit console, inputs[0], inputs.size) { return }
    } else {
      before = copy console
      if try_turn(edit console, inputs[0], inputs.size) { return }
      console = before
    }
  }

  console.play(inputs[0])
}

// Returns false if the turn is left to the processor. If that's for lack of frames, it has spoiled
// the console.
fn try_turn(edit console: Machine, held: Buttons, available: Size) -> Bool {
  var timer = turn.Timer {}
  ending = turn.play(edit console.state, held, edit timer)
  spare = available * cycles_per_frame - timer.cycles
  match ending {
    :waits if spare >= 0 => {}
    :dies if spare >= level.setup_cycles => timer.cycles += level.load(edit console.state, spare)
    else => return false
  }

  frames = timer.cycles.ceil_div(cycles_per_frame)
  timer.sound_until(edit console.state, frames)
  count_frames(edit console, frames, lag: frames - 1)
  true
}

// Those that lagged are the last.
fn count_frames(edit console: Machine, frames: Int, lag: Int) {
  console.state.store_le32(memory.frame_count, u32(console.frame() + frames))
  console.state.store_le32(memory.lag_count, u32(console.lag_count() + lag))
  console.state[memory.ignored_input] = u8(Int(lag > 0))
}
