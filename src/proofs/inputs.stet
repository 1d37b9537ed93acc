// Lemmas about runs, and the frames that they stand for.
part of inputs

proof fn lowest_bit_moves_up(bits: u32) {
  require bits != 0
  claim bits.trailing_zeros() < u32(bits & (bits - 1)).trailing_zeros() <= 32
}

// After an edit, what came before the index `at` now comes before `at + shift`.
proof fn shifted_start(before: [Run], runs: [Run], to: Int, shift: Int, at: Int) {
  require 0 <= to <= at <= before.size, 0 <= to + shift, runs.size == before.size + shift
  require runs[to + shift..] == before[to..]
  claim total(runs[..at + shift]) == total(before[..at]) + total(runs) - total(before)

  prove runs[at + shift..] == before[at..]
}
