// Plays on from any frame of a run until something has happened, and takes no snapshots.
import ./game
import ./inputs { Inputs }
import ./lag { Lag }
import ./machine { Machine }
import ./replay

pub type Goal = past_level(Int) | deaths_other_than(Int)

pub fn Goal.is_met(self, console: Machine) -> Bool {
  match self {
    :past_level(level) => game.watch(console.state).level > level
    :deaths_other_than(count) => game.watch(console.state).deaths != count
  }
}

// The goal is only tested after this many frames, so it mustn't come and go in fewer.
const first_stride = 1024

// Returns the console at the frame on which the goal is met, or else at the frame `last`.
pub fn play_until(from: Machine, inputs: Inputs, last: Size, goal: Goal) -> Machine {
  var console = copy from, stride = first_stride
  while not goal.is_met(console) and console.frame() < last {
    piece = inputs.between(console.frame(), min(console.frame() + stride, last))
    var ahead = copy console, no_lag = Lag.new(last + 1)
    replay.play(edit ahead, piece, piece.size, edit no_lag, proof_only(inputs.frames()))

    // A stride that has gone past the goal is taken again in smaller ones.
    if goal.is_met(ahead) and stride > 1 { stride = stride.ceil_div(4) } else { console = ahead }
  }

  console
}
