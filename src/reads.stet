// A read is the buttons of a frame that didn't ignore input. The game goes by its reads alone, so
// they play the same wherever the lag falls.
import ./buttons { Buttons }
import ./inputs { Inputs }
import ./lag { Lag }
import ./machine { Machine, max_frames }
import ./movie
import ./replay

// How many inputs are played at a time.
const piece_size = 4096

// What the game reads after the frame `from`, up to the frame `last`.
pub fn between(from: Machine, inputs: Inputs, last: Size) -> List<Buttons> {
  var console = copy from, found = List<Buttons>()
  while console.frame() < last {
    start = console.frame()
    piece = inputs.between(start, min(start + piece_size, last))
    var lag = Lag.new(start + 1)
    replay.play(edit console, piece, piece.size, edit lag, proof_only(inputs.frames()))
    for at, is_ignored in lag.marks(console.frame()) {
      if not is_ignored { found.push(piece[at]) }
    }
  }

  found
}

// Plays until the game has had each of the reads, and returns the inputs of those frames. One that
// ignores input holds the next read. `before` is the inputs that the console has played so far.
pub fn lay_out(
  edit console: Machine,
  reads: [Buttons],
  before: ProofOnly<List<Buttons>>,
) -> List<Buttons> {
  var frames = List<Buttons>(), done = 0
  while done < reads.size {
    start = console.frame()
    if start == max_frames { fail movie.Refusal.too_long }

    // A step's ignored frames are its last, so until then it takes one read for each frame.
    next = reads[done..].first_items(min(piece_size, max_frames - start))
    lag = replay.play_step(edit console, next, next.size, proof_only(before + frames + next))
    count = console.frame() - start - lag
    frames.extend(next[..count])
    if lag > 0 { frames.grow_by(lag, next[count]) }
    done += count
  }

  frames
}
