// The console's 16-bit processor. Every instruction takes one cycle.
import ./memory { Memory }

pub type Register = u8 where it < 16

// Below, `r` is the instruction's register and `n` is its operand. Arithmetic wraps.
pub type Operation =
  | set  // r = n
  | add
  | sub
  | mul
  | mask    // r &= n
  | shr     // r >>= n, keeping the sign
  | load    // r = the word at address n
  | loadb   // r = the byte at address n
  | store   // the word at address n = r
  | storeb  // the byte at address n = r
  | beq     // go to the target if r == n
  | bne
  | blt  // the same if r < n, with signs
  | bge
  | jump  // go to n
  | call  // go to n, and leave the way back in r
  | pad   // r = the buttons that are held
  | wait  // sleep until the next frame

// The operand is the register `base` plus `offset`. Programs leave register 0 at zero, so it's the
// base of a plain number.
pub data Instruction {
  operation: Operation,
  register: Register = 0,
  base: Register = 0,
  offset: u16 = 0,
  target: u16 = 0,
}

// Code has addresses of its own, which count instructions.
pub data Cartridge { code: List<Instruction>, rom: List<u8> }

pub data Processor { registers: [u16; 16], counter: u16, cycles_left: Size }

// Why the processor has stopped. It never sees the buttons itself: it stops to ask for them.
pub type Pause = frame_over | wants_pad(Register)

// Picks up where the last frame left off.
pub fn Processor.resume(state: Memory, cycles: Size) -> Processor {
  var registers = [u16(0); 16]
  for number in 0..16 {
    registers[number] = state.load_le16(memory.registers + 2 * number)
  }

  Processor { registers, counter: state.load_le16(memory.program_counter), cycles_left: cycles }
}

pub fn Processor.suspend(self, edit state: Memory) {
  for number in 0..16 {
    state.store_le16(memory.registers + 2 * number, @registers[number])
  }

  state.store_le16(memory.program_counter, @counter)
}

// Runs until the program reads the pad, waits or is out of cycles. Past the end of the code, the
// processor halts for good.
pub fn Processor.run(edit self, cartridge: Cartridge, edit state: Memory) -> Pause {
  claim result is :frame_over or @cycles_left < old @cycles_left
  claim every at in memory.read_only..memory.size { state[at] == (old state)[at] }

  var counter = @counter, cycles_left = @cycles_left, pause = Pause.frame_over
  while cycles_left > 0 {
    instruction = cartridge.code.get(counter) else break
    cycles_left -= 1
    counter +%= 1
    n = @registers[instruction.base] +% instruction.offset
    edit r = @registers[instruction.register]
    match instruction.operation {
      :set => r = n
      :add => r +%= n
      :sub => r -%= n
      :mul => r *%= n
      :mask => r &= n
      :shr => r = u16.wrap(i16.wrap(r) >> (n & 15))
      :load => r = read_word(cartridge.rom, state, n)
      :loadb => r = read_byte(cartridge.rom, state, n)
      :store => if n <= memory.read_only - 2 { state.store_le16(n, r) }
      :storeb => if n < memory.read_only { state[n] = u8.wrap(r) }
      :beq => if r == n { counter = instruction.target }
      :bne => if r != n { counter = instruction.target }
      :blt => if i16.wrap(r) < i16.wrap(n) { counter = instruction.target }
      :bge => if i16.wrap(r) >= i16.wrap(n) { counter = instruction.target }
      :jump => counter = n
      :call => (r, counter) = (counter, n)
      :pad => {
        pause = :wants_pad(instruction.register)
        break
      }
      :wait => break
    }
  }

  (@counter, @cycles_left) = (counter, cycles_left)
  pause
}

// An address with nothing behind it reads as 0.
fn read_byte(rom: [u8], state: Memory, address: Int) -> u8 {
  if address < memory.size { state[address] } else { rom.get(address - memory.rom) else 0 }
}

fn read_word(rom: [u8], state: Memory, address: u16) -> u16 {
  if address <= memory.size - 2 { return state.load_le16(address) }
  u16(read_byte(rom, state, address)) | (u16(read_byte(rom, state, Int(address) + 1)) << 8)
}
