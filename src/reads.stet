// A read is the buttons of a frame that didn't ignore input. The game goes by its reads alone, so
// they play the same wherever the lag falls.
part proofs/reads

import ./buttons { Buttons }
import ./inputs { Inputs, repeated }
import ./lag { Lag }
import ./machine { Machine, fresh, is_fresh, lags, max_frames }
import ./movie
import ./replay { is_exact }
import ./timeline { is_unaffected }

// How many inputs are played at a time.
const piece_size = 4096

// What the game reads after the frame `from`, up to the frame `last`.
pub fn between(from: Machine, inputs: Inputs, last: Size) -> List<Buttons> {
  spec run = inputs.frames()
  proved require if is_exact() { is_fresh(from, run) and from.frame() <= last <= run.size }
  claim if is_exact() { result == read_in(run, from.frame(), last) }

  var console = copy from, found = List<Buttons>()
  while console.frame() < last {
    invariant if is_exact() {
      is_fresh(console, run)
        and from.frame() <= console.frame() <= last
        and found == read_in(run, from.frame(), console.frame())
    }

    start = console.frame()
    piece = inputs.between(start, min(start + piece_size, last))
    var lag = Lag.new(start + 1)
    replay.play(edit console, piece, piece.size, edit lag, proof_only(run))
    for at, is_ignored in lag.marks(console.frame()) {
      invariant if is_exact() { found == read_in(run, from.frame(), start + at) }

      if not is_ignored { found.push(piece[at]) }
    }
  }

  found
}

// Plays until the game has had each of the reads, and returns the inputs of those frames. One that
// ignores input holds the next read. `before` is the inputs that the console has played so far.
pub fn lay_out(
  edit console: Machine,
  reads: [Buttons],
  before: ProofOnly<List<Buttons>>,
) -> List<Buttons> {
  proved require if is_exact() { is_at_end(console, before) }
  claim if is_exact() and succeeds {
    is_at_end(console, before + result) and gives(before + result, before.size, reads)
  }

  claim if fails {
    fails movie.Refusal.too_long and console.frame() == max_frames
  }

  var frames = List<Buttons>(), done = 0
  while done < reads.size {
    invariant if is_exact() {
      0 <= done <= reads.size
        and is_at_end(console, before + frames)
        and has_given(before + frames, before.size, reads, done)
    }

    start = console.frame()
    if start == max_frames { fail movie.Refusal.too_long }

    // A step's ignored frames are its last, so until then it takes one read for each frame.
    next = reads[done..].first_items(min(piece_size, max_frames - start))
    spec run = before + frames
    lag = replay.play_step(edit console, next, next.size, proof_only(run + next))
    count = console.frame() - start - lag
    frames.extend(next[..count])
    if lag > 0 { frames.grow_by(lag, next[count]) }
    proof if is_exact() {
      step_gives(run, before.size, reads, done, next, console, lag, before + frames)
    }

    done += count
  }

  frames
}

// The buttons that a fresh run reads after the frame `start`, up to the frame `last`.
pub spec fn read_in(run: [Buttons], start: Int, last: Int) -> [Buttons] {
  decreases last

  if not (0 <= start < last <= run.size) { return [] }
  read_in(run, start, last - 1) + if lags(run, last) { [] } else { [run[last - 1]] }
}

// Whether the game gets just these reads after the frame `start`. Each ignored frame there has the
// next frame's buttons, and so those of the next read, and the run ends on the last read.
pub spec fn gives(run: [Buttons], start: Int, reads: [Buttons]) -> Bool {
  0 <= start <= run.size <= max_frames
    and read_in(run, start, run.size) == reads
    and every frame in start + 1..run.size + 1 {
      if lags(run, frame) { frame < run.size and run[frame - 1] == run[frame] }
    }
}

// Whether the console has played all of a fresh run.
pub spec fn is_at_end(console: Machine, run: [Buttons]) -> Bool {
  console.frame() == run.size and is_fresh(console, run)
}
