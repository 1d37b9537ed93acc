data Outcome { processor: Processor, state: Memory, pause: Pause }

// Runs the code with `start` in register 1.
fn outcome(code: [Instruction], start: u16 = 0, cycles: Size = 100) -> Outcome {
  var state: Memory = [0; memory.size]
  var processor = Processor.resume(state, cycles)
  processor.registers[1] = start
  pause = processor.run(Cartridge { code, rom: [0x34, 0x12] }, edit state)
  Outcome { processor, state, pause }
}

fn on_r1(operation: Operation, offset: u16) -> Instruction {
  Instruction { operation, register: 1, offset, target: 50 }
}

fn computed(operation: Operation, r: u16, n: u16) -> u16 {
  outcome([on_r1(operation, n)], r).processor.registers[1]
}

test computed {
  :set, 5, 7        => 7
  :add, 0xffff, 2   => 1
  :sub, 1, 2        => 0xffff
  :mul, 0xffff, 3   => 0xfffd
  :mask, 12, 10     => 8
  :shr, 0xfff0, 2   => 0xfffc
  :shr, 0x7ff0, 4   => 0x07ff
  :load, 9, 0x8000  => 0x1234
  :loadb, 9, 0x8001 => 0x12
  :load, 9, 0x4000  => 0
  :load, 9, 0xffff  => 0
  :call, 9, 50      => 1
}

fn branches(operation: Operation, r: u16, n: u16) -> Bool {
  outcome([on_r1(operation, n)], r).processor.counter == 50
}

test branches {
  :beq, 3, 3      => true
  :beq, 3, 4      => false
  :bne, 3, 4      => true
  :blt, 0xffff, 0 => true
  :blt, 3, 3      => false
  :bge, 3, 3      => true
  :bge, 0xffff, 0 => false
  :jump, 0, 50    => true
  :call, 0, 50    => true
}

test "a program can write RAM, but not the console's own bytes" {
  expect outcome([on_r1(:store, 6)], 0x1234).state[6..8] == [0x34, 0x12]
  expect outcome([on_r1(:storeb, 6)], 0x1234).state[6..8] == [0x34, 0]
  write = on_r1(each(:store, :storeb), each(memory.read_only, memory.frame_count, 0xffff))
  expect outcome([write], 0xffff).state.all(byte => byte == 0)
}

test "the processor stops for the pad, for a wait and when it's out of cycles" {
  expect outcome([on_r1(:pad, 0)]).pause == :wants_pad(1)
  expect outcome([on_r1(:wait, 0), on_r1(:pad, 0)]).pause == :frame_over
  counting = outcome([on_r1(:add, 1), on_r1(:jump, 0)], cycles: 7)
  expect counting.pause == :frame_over and counting.processor.registers[1] == 4
}

test "any program can be suspended and resumed" (code: List<Instruction>, start: u16) {
  var ended = outcome(code, start)
  ended.processor.suspend(edit ended.state)
  expect Processor.resume(ended.state, ended.processor.cycles_left) == ended.processor
}
