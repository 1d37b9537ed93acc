// The buttons for every frame of a branch. Players hold buttons for many frames, so they're stored
// as runs. Equal inputs are always stored alike, and a copy shares its runs until it's edited.
part proofs/inputs

import masks
import ./buttons { Buttons }
import ./machine { max_frames }

// The buttons are in the low six bits, and the rest is one less than the number of frames. A longer
// stretch is full runs and then what's left.
type Run = u16

const max_run = 1024
const runs_per_block = 512

fn run_of(count: Size, held: Buttons) -> Run {
  claim length(result) == count and held_in(result) == held

  (Run(count - 1) << 6) | held
}

fn held_in(run: Run) -> Buttons { Buttons(run & 63) }
fn length(run: Run) -> Size { Int(run >> 6) + 1 }

spec fn total(runs: [Run]) -> Int { runs.sum(run => Int(run >> 6) + 1) }

pub spec fn repeated(count: Int, held: Buttons) -> [Buttons] {
  claim result.size == max(count, 0) and every at in 0..result.size { result[at] == held }

  if count <= 0 { [] } else { repeated(count - 1, held) + [held] }
}

// The frames that some runs stand for.
spec fn unpacked(runs: [Run]) -> [Buttons] {
  opaque

  claim result.size == total(runs)

  last = runs.last() else return []
  unpacked(runs[..runs.size - 1]) + repeated(length(last), held_in(last))
}

// Only a full run is followed by another with the same buttons.
spec fn is_compact(runs: [Run]) -> Bool {
  every at in 1..runs.size {
    held_in(runs[at - 1]) != held_in(runs[at]) or length(runs[at - 1]) == max_run
  }
}

inline fn total_length(runs: [Run]) -> Size {
  claim result == total(runs)

  var extra = 0
  for run in runs { extra += Int(run >> 6) }
  extra + runs.size
}

// Collects inputs from first to last.
pub type Builder { runs: List<Run> = [], pub readonly size: Size = 0 }
  claim @size == total(@runs) and is_compact(@runs)

pub fn Builder.new() -> Builder { Builder {} }

pub spec fn Builder.frames(self) -> [Buttons] {
  claim result.size == @size

  unpacked(@runs)
}

pub inline fn Builder.add(edit self, count: Size, held: Buttons) {
  claim @frames() == (old self).frames() + repeated(count, held)

  @size += count
  var left: Int = count
  if @runs.last() is some(last) and held_in(last) == held {
    proof unfold unpacked(@runs)
    left += length(last)
    @runs.pop()
  }

  while left > 0 {
    invariant total(@runs) + max(left, 0) == @size
    invariant is_compact(@runs) and (left <= 0 or can_follow(@runs, held))
    invariant unpacked(@runs) + repeated(left, held) == unpacked(old @runs) + repeated(count, held)

    push_run(edit @runs, min(left, max_run), held)
    left -= max_run
  }
}

inline fn push_run(edit runs: List<Run>, count: Size, held: Buttons) {
  proved require is_compact(runs) and can_follow(runs, held)
  claim is_compact(runs) and unpacked(runs) == unpacked(old runs) + repeated(count, held)

  runs.push(run_of(count, held))
}

// Finds where the buttons change, 32 frames at a time.
simd fn Builder.add_frames(edit self, frames: [Buttons]) {
  claim @frames() == (old self).frames() + frames

  blocks = max(frames.size - 1, 0) / 32
  var start = 0
  for number in 0..blocks {
    invariant 0 <= start <= 32 * number and is_steady(frames, start, 32 * number + 1)
    invariant is_compact(@runs) and (start == 0 or frames[start - 1] != frames[start])
    invariant @size == total(@runs) and unpacked(@runs) == unpacked(old @runs) + frames[..start]

    first = 32 * number
    block = frames[first..first + 33]
    var changes = masks.bitmask_x32(at => block[at] != block[at + 1])
    while changes != 0 {
      // The frames before `start` have been added, and the mask has the changes that come after it.
      invariant @size == total(@runs)
        and unpacked(@runs) == unpacked(old @runs) + frames[..start]
        and marks_changes(changes, frames, first, start)

      end = first + changes.trailing_zeros() + 1
      proof next_change(changes, frames, first, start)
      if start > 0 and end - start <= max_run {
        proof frames_at_ends(@runs)
        push_run(edit @runs, end - start, frames[start])
        @size += end - start
      } else {
        @add(end - start, frames[start])
      }

      start = end
      changes &= changes - 1
    }

    proof steady_until(changes, frames, first, start, 32)
  }

  for end in 32 * blocks + 1..frames.size + 1 {
    invariant 0 <= start < end and (end <= frames.size or start == frames.size)
    invariant unpacked(@runs) == unpacked(old @runs) + frames[..start]

    if frames.get(end) != frames[start] {
      proof one_more_stretch(unpacked(old @runs), frames, start, end)
      @add(end - start, frames[start])
      start = end
    }
  }
}

// Leaves the builder empty, to be used again.
pub fn Builder.finish(edit self) -> Inputs {
  require @size <= max_frames
  claim result.frames() == (old self).frames() and @size == 0

  var starts: List<Size> = [0]
  for block in 0..@runs.size / runs_per_block {
    invariant starts.size == block + 1 and are_starts(starts, @runs, block + 1)

    starts.push(starts[block] + total_length(@runs.chunk(block, runs_per_block)))
  }

  finished = Inputs { size: @size, starts, runs: Frozen.of(copy @runs) }
  @size = 0
  @runs.clear()
  finished
}

pub type Inputs {
  pub readonly size: Size,
  starts: List<Size>,  // How many frames come before each block of runs. The last may be empty.
  runs: Frozen<List<Run>>,
}
  claim @size == total(@runs.value) and @size <= max_frames
  claim is_index(@starts, @runs.value) and is_compact(@runs.value)

// The buttons for each frame, as a plain list. Claims about inputs are all in these terms.
pub spec fn Inputs.frames(self) -> [Buttons] {
  claim result.size == @size

  unpacked(@runs.value)
}

// So `==`, which decides whether a file or a branch has changed, compares just the frames.
pub proof fn equal_frames_are_stored_alike(ours: Inputs, theirs: Inputs) {
  claim (ours == theirs) == (ours.frames() == theirs.frames())

  if ours.frames() == theirs.frames() { compact_is_unique(ours.runs.value, theirs.runs.value) }
}

spec fn is_index(starts: [Size], runs: [Run]) -> Bool {
  starts.size == runs.size / runs_per_block + 1 and are_starts(starts, runs, starts.size)
}

// Whether the first `count` blocks have the right starts.
spec fn are_starts(starts: [Size], runs: [Run], count: Int) -> Bool {
  count <= starts.size
    and count <= runs.size / runs_per_block + 1
    and every block in 0..count { starts[block] == total(runs[..block * runs_per_block]) }
}

pub fn Inputs.of(frames: [Buttons]) -> Inputs {
  claim result.frames() == frames

  var builder = Builder.new()
  builder.add_frames(frames)
  builder.finish()
}

// Which run has the input at this index, and how many of its frames come before that.
simd fn Inputs.locate(self, index: Size) -> (Size, Size) {
  require index < @size
  claim result.0 < @runs.value.size and is_place(@runs.value, result.0, result.1, index)

  block = @starts.partition_point(start => start <= index) - 1
  runs = @runs.value[..]
  var at = block * runs_per_block, left = index - @starts[block]
  skip_runs<64>(runs, edit at, edit left)
  skip_runs<8>(runs, edit at, edit left)
  while length(runs[at]) <= left {
    invariant 0 <= at <= runs.size and left >= 0 and total(runs[..at]) + left == index

    (at, left) = (at + 1, left - length(runs[at]))
  }

  (at, left)
}

// Passes `count` runs at a time, for as long as they fit in the frames that are left.
inline fn skip_runs<count>(runs: [Run], edit at: Int, edit left: Int) {
  proved require 0 <= at <= runs.size and left >= 0
  claim 0 <= at <= runs.size and left >= 0
  claim total(runs[..at]) + left == total(runs[..old at]) + old left

  while runs.slice(at, at + count) is some(next) {
    var extra: u16 = 0
    for offset in 0..count {
      invariant extra + offset == total(next[..offset])

      extra += next[offset] >> 6
    }

    if Int(extra) + count > left { return }
    (at, left) = (at + count, left - extra - count)
  }
}

pub fn Inputs.at(self, index: Size) -> Buttons {
  require index < @size
  claim result == @frames()[index]

  proof frames_of_run(@runs.value, @locate(index).0)
  held_in(@runs.value[@locate(index).0])
}

// How far past the end `unpack` may write.
pub const slack = 32

// Writes a byte for each of `count` frames.
pub simd fn Inputs.unpack(self, start: Size, count: Size, edit out: [Buttons]) {
  require start + count <= @size, count + slack <= out.size
  claim out[..count] == @frames()[start..start + count]

  if count == 0 { return }
  runs = @runs.value[..]
  (first, skipped) = @locate(start)
  var done = 0, end: Int = -skipped
  for passed, run in runs[first..] {
    invariant start + end == total(runs[..first + passed]) and end < count
    invariant done == max(end, 0) and (passed == 0 or end > 0)
    invariant every at in 0..done { out[at] == @frames()[start + at] }

    proof frames_of_run(runs, first + passed)
    end = min(end + length(run), count)
    out[done..done + slack].copy_from([held_in(run); slack])
    if end > done + slack { out[done..end].fill(held_in(run)) }
    if end == count { return }
    done = end
  }
}

pub fn Inputs.between(self, start: Size, end: Size) -> List<Buttons> {
  require start <= end <= @size
  claim result == @frames()[start..end]

  if start == end { return [] }
  var frames = List.filled(end - start + slack, Buttons(0))
  @unpack(start, end - start, edit frames)
  frames.truncate(end - start)
  frames
}

pub fn Inputs.run_count(self) -> Size { @runs.value.size }

pub fn Inputs.list(self) -> List<Buttons> {
  claim result == @frames()

  @between(0, @size)
}

// Gives out each stretch of frames that have the same buttons, from first to last.
pub type Stretches { runs: [Run] }

pub fn Inputs.stretches(self) -> Stretches {
  claim result.frames() == @frames()

  Stretches { runs: @runs.value[..] }
}

// Those that are still to come.
pub spec fn Stretches.frames(self) -> [Buttons] { unpacked(@runs) }

pub inline fn Stretches.next(edit self) -> (Size, Buttons)? {
  claim (old self).frames()
    == if result is some((count, held)) { repeated(count, held) + @frames() } else { [] }

  runs = @runs
  held = held_in(try runs.first())
  end = stretch_end(runs, 0)
  proof frames_of_runs(runs, end, runs.size)
  @runs = runs[end..]
  (total_length(runs[..end]), held)
}

// The first run after this one that has other buttons.
inline fn stretch_end(runs: [Run], at: Size) -> Size {
  proved require at < runs.size
  claim at < result <= runs.size and total(runs[..at + 1]) <= total(runs[..result]) <= total(runs)
  claim result == runs.size or held_in(runs[result]) != held_in(runs[at])
  claim every index in total(runs[..at])..total(runs[..result]) {
    unpacked(runs)[index] == held_in(runs[at])
  }

  var end = at + 1
  proof frames_of_run(runs, at)
  while end < runs.size and held_in(runs[end]) == held_in(runs[at]) {
    proof frames_of_run(runs, end)
    end += 1
  }

  end
}

// For how many frames these inputs, from `start`, are the same as the others from `other_start`.
pub fn Inputs.matching(self, start: Size, other: Inputs, other_start: Size) -> Size {
  claim is_match(@frames(), start, other.frames(), other_start, result)

  if start >= @size or other_start >= other.size { return 0 }
  (ours, theirs) = (@runs.value[..], other.runs.value[..])
  var (at, skipped) = @locate(start)
  var (other_at, other_skipped) = other.locate(other_start)
  var count = 0
  if skipped == 0 and other_skipped == 0 {
    same = ours[at..].common_prefix(theirs[other_at..])
    proof {
      prove ours[at..at + same.size] == theirs[other_at..other_at + same.size]
      prove same == ours[at..at + same.size]
      frames_of_runs(ours, at, at + same.size)
      frames_of_runs(theirs, other_at, other_at + same.size)
    }

    (count, at, other_at) = (total_length(same), at + same.size, other_at + same.size)
  }

  while at < ours.size
      and other_at < theirs.size
      and held_in(ours[at]) == held_in(theirs[other_at]) {
    invariant count >= 0 and is_place(ours, at, skipped, start + count)
    invariant is_place(theirs, other_at, other_skipped, other_start + count)

    proof {
      frames_of_run(ours, at)
      frames_of_run(theirs, other_at)
    }

    step = min(length(ours[at]) - skipped, length(theirs[other_at]) - other_skipped)
    (count, skipped, other_skipped) = (count + step, skipped + step, other_skipped + step)
    if skipped == length(ours[at]) { (at, skipped) = (at + 1, 0) }
    if other_skipped == length(theirs[other_at]) { (other_at, other_skipped) = (other_at + 1, 0) }
  }

  proof if at < ours.size and other_at < theirs.size {
    frames_of_run(ours, at)
    frames_of_run(theirs, other_at)
  }

  count
}

// Whether the two lists have exactly `count` frames in common, from these starts.
pub spec fn is_match(
  ours: [Buttons],
  start: Int,
  theirs: [Buttons],
  other_start: Int,
  count: Int,
) -> Bool {
  most = max(min(ours.size - start, theirs.size - other_start), 0)
  start >= 0
    and other_start >= 0
    and 0 <= count <= most
    and (every offset in 0..count { ours[start + offset] == theirs[other_start + offset] })
    and (count == most or ours[start + count] != theirs[other_start + count])
}

pub fn Inputs.replace_range(edit self, start: Size, end: Size, frames: [Buttons]) {
  require start <= end <= @size, @size - (end - start) + frames.size <= max_frames
  claim @frames() == (old self).frames()[..start] + frames + (old self).frames()[end..]

  // The runs on both sides are made again too, since the new frames may join them.
  var middle = Builder.new()
  middle.runs.reserve(8)
  from = @add_lead_in(edit middle, start)
  middle.add_frames(frames)
  to = @add_lead_out(edit middle, end)

  (growth, shift) = (frames.size - (end - start), middle.runs.size - (to - from))
  spec (before, added) = (@runs.value, middle.runs)
  @size += growth
  @runs.edit_value((edit list) => {
    // A list would double its room, and there can be many copies that grow by only a little.
    if shift > 0 {
      list.reserve_exact((list.size + shift).round_up(runs_per_block) - list.size)
    }

    list.replace_range(from, to, middle.runs.take())
  })

  proof {
    unpacked_join(before[..from] + added, before[to..])
    frames_at_ends(added)
    compact_splice(before, from, to, added)
  }

  move_starts(edit @starts, @runs.value, from, to, shift, growth, proof_only(before))
}

// Adds the frames of one run that come just before `start`. Returns how many runs are before that.
inline fn Inputs.add_lead_in(self, edit middle: Builder, start: Size) -> Size {
  proved require start <= @size and middle.size == 0
  claim result <= @runs.value.size
  claim unpacked(@runs.value[..result]) + middle.frames() == @frames()[..start]
  claim result == 0
    or (result < @runs.value.size and middle.frames().first() == held_in(@runs.value[result]))

  if start == 0 { return 0 }
  runs = @runs.value[..]
  (at, skipped) = @locate(start - 1)
  middle.add(skipped + 1, held_in(runs[at]))
  proof {
    frames_of_runs(runs, 0, at)
    frames_of_run(runs, at)
  }

  at
}

// Adds the frames from `end` until the buttons change. Returns which run is the next.
inline fn Inputs.add_lead_out(self, edit middle: Builder, end: Size) -> Size {
  proved require end <= @size
  claim result <= @runs.value.size and total(@runs.value[..result]) >= end
  claim middle.frames() + unpacked(@runs.value[result..])
    == (old middle).frames() + @frames()[end..]
  claim if @runs.value.get(result) is some(next) {
    middle.frames().last() is some(last) and last != held_in(next)
  }

  runs = @runs.value[..]
  if end == @size { return runs.size }
  (at, skipped) = @locate(end)
  to = stretch_end(runs, at)
  proof frames_of_runs(runs, to, runs.size)
  middle.add(total_length(runs[at..to]) - skipped, held_in(runs[at]))
  to
}

// The runs `from..to` have been replaced by `shift` more runs, which have `growth` more frames.
fn move_starts(
  edit starts: List<Size>,
  runs: [Run],
  from: Size,
  to: Size,
  shift: Int,
  growth: Int,
  before: ProofOnly<List<Run>>,
) {
  proved require from <= to <= before.size
    and from <= to + shift
    and runs.size == before.size + shift
  proved require runs[..from] == before[..from] and runs[to + shift..] == before[to..]
  proved require is_index(starts, before) and total(runs) == total(before) + growth
  claim is_index(starts, runs)

  (old_count, count) = (starts.size, runs.size / runs_per_block + 1)
  starts.grow_to(count, 0)
  starts.truncate(count)
  for block in from / runs_per_block + 1..count {
    invariant starts.size == count and are_starts(starts, runs, block)
    invariant every later in block..min(count, old_count) { starts[later] == (old starts)[later] }

    at = block * runs_per_block
    proof if block < old_count and at >= to + max(shift, 0) {
      shifted_start(before, runs, to, shift, at)
    }

    starts[block] = if block >= old_count
        or at < to + max(shift, 0)
        or shift.abs() > runs_per_block {
      starts[block - 1] + total_length(runs[at - runs_per_block..at])
    } else if shift >= 0 {
      starts[block] + growth - total_length(runs[at..at + shift])
    } else {
      starts[block] + growth + total_length(runs[at + shift..at])
    }
  }
}
