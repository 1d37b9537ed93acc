// Lemmas about runs, and the frames that they stand for.
part of inputs

spec fn has_bit(bits: u32, at: Int) -> Bool { 0 <= at < 32 and ((u64(bits) >> at) & 1) == 1 }

// Whether these frames all have the same buttons.
spec fn is_steady(frames: [Buttons], start: Int, end: Int) -> Bool {
  start >= 0 and every at in start..min(end, frames.size) { frames[at] == frames[start] }
}

// Whether the mask has a bit for each change in the 32 frames after `first` that's after `start`.
spec fn marks_changes(changes: u32, frames: [Buttons], first: Int, start: Int) -> Bool {
  0 <= first < frames.size - 32 and every at in 0..32 {
    has_bit(changes, at) == (first + at >= start and frames[first + at] != frames[first + at + 1])
  }
}

proof fn steady_until(changes: u32, frames: [Buttons], first: Int, start: Int, count: Int) {
  require marks_changes(changes, frames, first, start), is_steady(frames, start, first + 1)
  require 0 <= count <= changes.trailing_zeros()
  claim is_steady(frames, start, first + count + 1)

  if count > 0 { steady_until(changes, frames, first, start, count - 1) }
}

proof fn next_change(changes: u32, frames: [Buttons], first: Int, start: Int) {
  require marks_changes(changes, frames, first, start), is_steady(frames, start, first + 1)
  require changes != 0

  spec end = first + changes.trailing_zeros() + 1
  claim start < end <= first + 32
    and is_steady(frames, start, end)
    and frames[end - 1] != frames[end]
  claim marks_changes(changes & (changes - 1), frames, first, end)
}

proof fn one_more_stretch(earlier: [Buttons], frames: [Buttons], start: Int, end: Int) {
  require 0 <= start < end <= frames.size, is_steady(frames, start, end)
  claim earlier + frames[..start] + repeated(end - start, frames[start]) == earlier + frames[..end]
}

// After an edit, what came before the index `at` now comes before `at + shift`.
proof fn shifted_start(before: [Run], runs: [Run], to: Int, shift: Int, at: Int) {
  require 0 <= to <= at <= before.size, 0 <= to + shift, runs.size == before.size + shift
  require runs[to + shift..] == before[to..]
  claim total(runs[..at + shift]) == total(before[..at]) + total(runs) - total(before)
}

// Whether the frame at `index` is `skipped` frames into the run `at`, or all three are at the end.
spec fn is_place(runs: [Run], at: Int, skipped: Int, index: Int) -> Bool {
  0 <= at <= runs.size
    and total(runs[..at]) + skipped == index
    and (skipped == 0 or (at < runs.size and 0 < skipped < length(runs[at])))
}

proof fn unpacked_join(first: [Run], second: [Run]) {
  claim unpacked(first + second) == unpacked(first) + unpacked(second)

  if second.size > 0 { unpacked_join(first, second[..second.size - 1]) }
}

proof fn frames_of_runs(runs: [Run], from: Int, to: Int) {
  require 0 <= from <= to <= runs.size
  claim 0 <= total(runs[..from]) <= total(runs[..to]) <= total(runs)
  claim unpacked(runs[from..to]) == unpacked(runs)[total(runs[..from])..total(runs[..to])]
}

proof fn frames_of_run(runs: [Run], at: Int) {
  require 0 <= at < runs.size

  spec (start, end) = (total(runs[..at]), total(runs[..at + 1]))
  claim 0 <= start and end == start + length(runs[at]) and end <= total(runs)
  claim every index in start..end { unpacked(runs)[index] == held_in(runs[at]) }
}

proof fn frames_at_ends(runs: [Run]) {
  claim if runs.first() is some(run) { unpacked(runs).first() == held_in(run) }
  claim if runs.last() is some(run) { unpacked(runs).last() == held_in(run) }
}

// Whether the runs would still be compact with another of these buttons after them.
spec fn can_follow(runs: [Run], held: Buttons) -> Bool {
  last = runs.last() else return true
  held_in(last) != held or length(last) == max_run
}

proof fn compact_splice(runs: [Run], from: Int, to: Int, added: [Run]) {
  require 0 <= from <= to <= runs.size, is_compact(runs), is_compact(added)
  require from == 0
    or (from < runs.size and added.size > 0 and held_in(added[0]) == held_in(runs[from]))
  require to == runs.size or (added.size > 0 and can_follow(added, held_in(runs[to])))
  claim is_compact(runs[..from] + added + runs[to..])
}

proof fn compact_is_unique(ours: [Run], theirs: [Run]) {
  require is_compact(ours), is_compact(theirs), unpacked(ours) == unpacked(theirs)
  claim ours == theirs

  frames_at_ends(ours)
  if ours.size > 0 {
    frames_of_run(ours, 0)
    frames_of_run(theirs, 0)

    // If one first run were shorter, the run after it would have the same buttons.
    if ours.size > 1 { frames_of_run(ours, 1) }
    if theirs.size > 1 { frames_of_run(theirs, 1) }
    prove unpacked(ours).get(length(ours[0])) != held_in(ours[0]) or length(ours[0]) == max_run
    prove unpacked(ours).get(length(theirs[0])) != held_in(ours[0]) or length(theirs[0]) == max_run
    frames_of_runs(ours, 1, ours.size)
    frames_of_runs(theirs, 1, theirs.size)
    compact_is_unique(ours[1..], theirs[1..])
  }
}
