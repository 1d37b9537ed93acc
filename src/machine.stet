// The whole console, which runs a frame at a time.
import ./buttons { Buttons }
import ./game
import ./memory { Memory }
import ./processor { Pause, Processor }
import ./sound

const cycles_per_frame = 360

// The console counts frames in 32 bits, which lasts for two years of play.
pub const max_frames = 0xffff_ffff

// Frame 0 is the console at power-on, and frame n is the console after it has played n inputs.
pub data Machine { state: Memory = [0; memory.size] }

pub fn Machine.frame(self) -> Size { Int(@state.load_le32(memory.frame_count)) }

// Whether this frame ended without the game having read the pad.
pub fn Machine.ignored_input(self) -> Bool { @state[memory.ignored_input] == 1 }

pub fn Machine.lag_count(self) -> Int { Int(@state.load_le32(memory.lag_count)) }

// Plays the next frame.
pub fn Machine.play(edit self, held: Buttons) {
  frame = u32(@frame() + 1)
  @state.store_le32(memory.frame_count, frame)

  var cpu = Processor.resume(@state, cycles_per_frame)
  var pause = cpu.run(game.cartridge, edit @state)
  is_ignored = pause is :frame_over
  while pause is :wants_pad(register) {
    cpu.registers[register] = held
    pause = cpu.run(game.cartridge, edit @state)
  }

  cpu.suspend(edit @state)
  sound.advance(edit @state)
  @state[memory.ignored_input] = u8(Int(is_ignored))
  @state.store_le32(memory.lag_count, u32(@lag_count() + Int(is_ignored)))
}
