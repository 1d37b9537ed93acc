import random

fn expect_plain_load(number: Int, cycles: Size, seed: u64) {
  var rng = random.new(seed), state: Memory = [0; memory.size]
  for edit byte in state { byte = u8(rng.below(256)) }
  state.store_le16(memory.registers, 0)
  state.store_le16(game.level, u16(number))

  var expected = copy state, cpu = Processor.resume(state, cycles)
  cpu.counter = game.load_level
  expect cpu.run(game.cartridge, edit expected) == :frame_over
  cpu.suspend(edit expected)
  expect load(edit state, cycles) == cycles - cpu.cycles_left and state == expected
}

test "wherever a load is cut short, it has done what the processor would" (seed: u64) {
  for number in 0..levels.size {
    var rng = random.new(seed)
    expect_plain_load(number, rng.below(8000), seed)
  }
}

test "a load that's cut short on any of its first or last cycles agrees with the processor" {
  for number, level in levels {
    for offset in 0..70 {
      expect_plain_load(number, offset, 1)
      expect_plain_load(number, level.cycles + 2 - offset, 1)
    }
  }
}
