// The whole console, which runs a frame at a time.
import ./buttons { Buttons }
import ./game
import ./memory { Memory }
import ./processor { Processor, Register }
import ./sound

pub const cycles_per_frame = 360

// The console counts frames in 32 bits, which lasts for two years of play.
pub const max_frames = 0xffff_ffff

// Frame 0 is the console at power-on, and frame n is the console after it has played n inputs.
pub data Machine { state: Memory = [0; memory.size] }

pub fn Machine.frame(self) -> Size { Int(@state.load_le32(memory.frame_count)) }

// Whether this frame ended without the game having read the pad.
pub fn Machine.ignored_input(self) -> Bool { @state[memory.ignored_input] == 1 }

pub fn Machine.lag_count(self) -> Int { Int(@state.load_le32(memory.lag_count)) }

// Plays the next frame.
pub fn Machine.play(edit self, held: Buttons) {
  require @frame() < max_frames
  claim never panics
  claim terminates
  claim @frame() == (old self).frame() + 1
  claim @lag_count() == ((old self).lag_count() + Int(@ignored_input())) % (1 << 32)

  // A frame is marked exactly when the processor never asked for the pad.
  claim @ignored_input() == not (Processor.run returned :wants_pad(_))

  @state.store_le32(memory.frame_count, u32(@frame() + 1))
  var cpu = Processor.resume(@state, cycles_per_frame)
  first_pause = cpu.run(game.cartridge, edit @state)
  if first_pause is :wants_pad(register) { @run_with_pad(edit cpu, register, held) }
  cpu.suspend(edit @state)
  sound.advance(edit @state)
  @record_lag(is_ignored: first_pause is :frame_over)
}

// Answers the processor's question, and any more that it asks in this frame.
fn Machine.run_with_pad(edit self, edit cpu: Processor, register: Register, held: Buttons) {
  claim @frame() == (old self).frame() and @lag_count() == (old self).lag_count()

  cpu.registers[register] = held
  while cpu.run(game.cartridge, edit @state) is :wants_pad(again) {
    decreases cpu.cycles_left

    cpu.registers[again] = held
  }
}

fn Machine.record_lag(edit self, is_ignored: Bool) {
  claim @frame() == (old self).frame() and @ignored_input() == is_ignored
  claim @lag_count() == ((old self).lag_count() + Int(is_ignored)) % (1 << 32)

  @state[memory.ignored_input] = u8(Int(is_ignored))
  @state.store_le32(memory.lag_count, @state.load_le32(memory.lag_count) +% u32(Int(is_ignored)))
}

// The console a frame later.
pub fn Machine.played(self, held: Buttons) -> Machine {
  require @frame() < max_frames
  claim result.frame() == @frame() + 1
  claim result.lag_count() == (@lag_count() + Int(result.ignored_input())) % (1 << 32)

  var next = copy self
  next.play(held)
  next
}

// A frame that's marked as having ignored input would be the same with any other buttons.
pub proof fn marked_frames_ignore_buttons(console: Machine, held: Buttons, other: Buttons) {
  require console.frame() < max_frames
  claim if console.played(held).ignored_input() { console.played(other) == console.played(held) }
}

// What a fresh run of the inputs shows at a frame: the console from power-on, with no snapshots.
pub spec fn fresh(inputs: [Buttons], frame: Int) -> Machine {
  require 0 <= frame <= inputs.size, frame <= max_frames
  claim result.frame() == frame

  if frame == 0 { Machine {} } else { fresh(inputs, frame - 1).played(inputs[frame - 1]) }
}

// Whether the console is just as a fresh run of these inputs leaves it, at its frame.
pub spec fn is_fresh(console: Machine, inputs: [Buttons]) -> Bool {
  console.frame() <= inputs.size and console == fresh(inputs, console.frame())
}

// Whether a fresh run has this frame, and ignores input in it.
pub spec fn lags(inputs: [Buttons], frame: Int) -> Bool {
  0 <= frame <= min(inputs.size, max_frames) and fresh(inputs, frame).ignored_input()
}

// The console's count of lag goes up by one in each frame that ignores input, and never wraps.
pub proof fn lag_is_counted(inputs: [Buttons], start: Int, end: Int) {
  require 0 <= start <= end <= min(inputs.size, max_frames)
  claim fresh(inputs, end).lag_count() <= end
  claim fresh(inputs, end).lag_count() - fresh(inputs, start).lag_count()
    == range_list(start + 1, end + 1).count(frame => lags(inputs, frame))
  decreases end

  if end > 0 { lag_is_counted(inputs, min(start, end - 1), end - 1) }
}
