// Why laying out reads gives the game just those.
part of reads

// The same as `gives`, partway through. Ignored frames at the end hold the read that's to come.
spec fn has_given(run: [Buttons], start: Int, reads: [Buttons], done: Int) -> Bool {
  0 <= start <= run.size <= max_frames
    and 0 <= done <= reads.size
    and read_in(run, start, run.size) == reads[..done]
    and every frame in start + 1..run.size + 1 {
      if lags(run, frame) {
        if frame < run.size {
          run[frame - 1] == run[frame]
        } else {
          reads.get(done) == run[frame - 1]
        }
      }
    }
}

// Two runs that only differ in ignored frames, up to `last`, are alike that far.
pub proof fn plays_alike(one: [Buttons], other: [Buttons], start: Int, last: Int) {
  require last <= max_frames, is_unaffected(last, one, other)
  claim fresh(other, last) == fresh(one, last)
  claim every frame in 0..last + 1 { lags(other, frame) == lags(one, frame) }
  claim read_in(other, start, last) == read_in(one, start, last)
  decreases last

  timeline.unaffected_frames_are_equal(last, one, other)
  if last > 0 { plays_alike(one, other, start, last - 1) }
}

proof fn reads_join(run: [Buttons], start: Int, middle: Int, last: Int) {
  require 0 <= start <= middle <= last <= run.size
  claim read_in(run, start, last) == read_in(run, start, middle) + read_in(run, middle, last)
  decreases last

  if middle < last { reads_join(run, start, middle, last - 1) }
}

proof fn reads_of_step(run: [Buttons], start: Int, last_read: Int, last: Int) {
  require 0 <= start <= last_read <= last <= run.size
  require every frame in start + 1..last + 1 { lags(run, frame) == (frame > last_read) }
  claim read_in(run, start, last) == run[start..last_read]
  decreases last

  if start < last {
    reads_of_step(run, start, min(last_read, last - 1), last - 1)
  }
}

// The step was played with `next`, but its ignored frames can hold anything else.
proof fn step_gives(
  run: [Buttons],
  start: Int,
  reads: [Buttons],
  done: Int,
  next: [Buttons],
  after: Machine,
  lag: Int,
  longer: [Buttons],
) {
  spec count = after.frame() - run.size - lag

  require has_given(run, start, reads, done), done + next.size <= reads.size
  require next == reads[done..done + next.size], run.size + next.size <= max_frames
  require replay.is_step_of(run + next, run.size, after, lag), run.size < after.frame()
  require longer.size == after.frame(), longer[..run.size + count] == run + next[..count]
  require every at in run.size + count..longer.size { longer[at] == next[count] }

  claim is_at_end(after, longer) and has_given(longer, start, reads, done + count)

  plays_alike(run + next, longer, start, longer.size)
  plays_alike(run, longer, start, run.size)
  reads_of_step(longer, run.size, run.size + count, longer.size)
  reads_join(longer, start, run.size, longer.size)
}

// Laying out some reads and then some more is the same as laying out both.
pub proof fn gives_both(
  run: [Buttons],
  start: Int,
  first: [Buttons],
  more: [Buttons],
  second: [Buttons],
) {
  require gives(run, start, first), gives(run + more, run.size, second)
  claim gives(run + more, start, first + second)

  reads_join(run + more, start, run.size, run.size + more.size)
}
