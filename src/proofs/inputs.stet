// Lemmas about runs, and the frames that they stand for.
part of inputs

proof fn lowest_bit_moves_up(bits: u32) {
  require bits != 0
  claim bits.trailing_zeros() < u32(bits & (bits - 1)).trailing_zeros() <= 32
}

// After an edit, what came before the index `at` now comes before `at + shift`.
proof fn shifted_start(before: [Run], runs: [Run], to: Int, shift: Int, at: Int) {
  require 0 <= to <= at <= before.size, 0 <= to + shift, runs.size == before.size + shift
  require runs[to + shift..] == before[to..]
  claim total(runs[..at + shift]) == total(before[..at]) + total(runs) - total(before)

  prove runs[at + shift..] == before[at..]
}

// Whether the frame at `index` is `skipped` frames into the run `at`, or all three are at the end.
spec fn is_place(runs: [Run], at: Int, skipped: Int, index: Int) -> Bool {
  0 <= at <= runs.size
    and total(runs[..at]) + skipped == index
    and (skipped == 0 or (at < runs.size and 0 < skipped < length(runs[at])))
}

proof fn unpacked_join(first: [Run], second: [Run]) {
  claim unpacked(first + second) == unpacked(first) + unpacked(second)

  unfold unpacked(second)
  if second.size > 0 {
    unpacked_join(first, second[..second.size - 1])
    prove (first + second)[..first.size + second.size - 1] == first + second[..second.size - 1]
    unfold unpacked(first + second)
  }
}

proof fn frames_of_runs(runs: [Run], from: Int, to: Int) {
  require 0 <= from <= to <= runs.size
  claim 0 <= total(runs[..from]) <= total(runs[..to]) <= total(runs)
  claim unpacked(runs[from..to]) == unpacked(runs)[total(runs[..from])..total(runs[..to])]

  prove runs[..to] + runs[to..] == runs and runs[..from] + runs[from..to] == runs[..to]

  unpacked_join(runs[..to], runs[to..])
  unpacked_join(runs[..from], runs[from..to])
}

proof fn frames_of_run(runs: [Run], at: Int) {
  require 0 <= at < runs.size

  spec (start, end) = (total(runs[..at]), total(runs[..at + 1]))
  claim 0 <= start and end == start + length(runs[at]) and end <= total(runs)
  claim every index in start..end { unpacked(runs)[index] == held_in(runs[at]) }

  frames_of_runs(runs, at, at + 1)
  prove unpacked(runs[at..at + 1]) == repeated(length(runs[at]), held_in(runs[at])) by {
    unfold unpacked(runs[at..at + 1]) 2
  }
}
