// Plays on from any frame of a run until something has happened, and takes no snapshots.
import ./buttons { Buttons }
import ./game
import ./inputs { Inputs }
import ./lag { Lag }
import ./machine { Machine, fresh, is_fresh, max_frames }
import ./replay { is_exact }

// As `show` prints them.
pub fn level_of(console: Machine) -> Int { game.watch(console.state).level }
pub fn deaths_of(console: Machine) -> Int { game.watch(console.state).deaths }

pub type Goal = past_level(Int) | deaths_other_than(Int)

pub fn Goal.is_met(self, console: Machine) -> Bool {
  match self {
    :past_level(level) => level_of(console) > level
    :deaths_other_than(count) => deaths_of(console) != count
  }
}

// The goal is only tested after this many frames, so it mustn't come and go in fewer.
const first_stride = 1024

// Returns the console at the first frame on which the goal is met, or else at the frame `last`.
pub fn play_until(from: Machine, inputs: Inputs, last: Size, goal: Goal) -> Machine {
  spec run = inputs.frames()
  proved require if is_exact() { is_fresh(from, run) and from.frame() <= last <= run.size }
  claim if is_exact() {
    is_fresh(result, run) and from.frame() <= result.frame() <= last
  }

  claim if is_exact() { goal.is_met(result) or result.frame() == last }
  claim if is_exact() and counts_up() { is_unmet(goal, run, from.frame(), result.frame()) }

  var console = copy from, stride = first_stride
  while not goal.is_met(console) and console.frame() < last {
    invariant 1 <= stride <= first_stride

    // No frame that has been passed meets the goal, even those that weren't tested.
    invariant if is_exact() and counts_up() { is_unmet(goal, run, from.frame(), console.frame()) }

    piece = inputs.between(console.frame(), min(console.frame() + stride, last))
    var ahead = copy console, no_lag = Lag.unwanted()
    replay.play(edit ahead, piece, piece.size, edit no_lag, proof_only(run))

    // A stride that has gone past the goal is taken again in smaller ones.
    if goal.is_met(ahead) and stride > 1 {
      stride = stride.ceil_div(4)
    } else {
      proof if is_exact() and counts_up() and stride > 1 {
        unmet_between(goal, run, console.frame(), ahead.frame())
      }

      console = ahead
    }
  }

  console
}

// Whether no frame from `start` on, and before `end`, meets the goal.
pub spec fn is_unmet(goal: Goal, run: [Buttons], start: Int, end: Int) -> Bool {
  0 <= start <= end <= min(run.size, max_frames)
    and every frame in start..end { not goal.is_met(fresh(run, frame)) }
}

// What a search assumes of the game, at every frame of any run. It's only tested.
pub spec fn counts_up() -> Bool {
  opaque

  every run: List<Buttons> {
    every frame in 0..min(run.size, max_frames) {
      is_count_step(fresh(run, frame), fresh(run, frame + 1))
    }
  }
}

// The level and the deaths each stay the same or go up by one, though the deaths wrap.
fn is_count_step(before: Machine, after: Machine) -> Bool {
  0 <= level_of(after) - level_of(before) <= 1 and deaths_between(before, after) <= 1
}

fn deaths_between(before: Machine, after: Machine) -> Int {
  change = deaths_of(after) - deaths_of(before)
  if change < 0 { change + 65_536 } else { change }
}

proof fn count_step_of(run: [Buttons], frame: Int) {
  require counts_up(), 0 <= frame < run.size <= max_frames
  claim is_count_step(fresh(run, frame), fresh(run, frame + 1))
}

pub proof fn levels_rise(run: [Buttons], start: Int, end: Int) {
  require counts_up(), 0 <= start <= end <= run.size <= max_frames
  claim 0 <= level_of(fresh(run, end)) - level_of(fresh(run, start)) <= end - start
  decreases end

  if start < end {
    levels_rise(run, start, end - 1)
    count_step_of(run, end - 1)  // This is where the assumption is used.
  }
}

// In so few frames, the deaths can't come round to the same count.
proof fn deaths_rise(run: [Buttons], start: Int, middle: Int, end: Int) {
  require counts_up(), 0 <= start <= middle <= end <= run.size <= max_frames
  require end - start <= first_stride
  claim deaths_between(fresh(run, start), fresh(run, middle))
    <= deaths_between(fresh(run, start), fresh(run, end))
    <= end - start
  decreases end

  if start < end {
    deaths_rise(run, start, min(middle, end - 1), end - 1)
    count_step_of(run, end - 1)
  }
}

// So a stride can't pass over a goal.
proof fn unmet_between(goal: Goal, run: [Buttons], start: Int, end: Int) {
  require counts_up(), 0 <= start <= end <= run.size <= max_frames, end - start <= first_stride
  require not goal.is_met(fresh(run, start)), not goal.is_met(fresh(run, end))
  claim is_unmet(goal, run, start, end)

  prove every frame in start..end { not goal.is_met(fresh(run, frame)) } by {
    levels_rise(run, frame, end)
    deaths_rise(run, start, frame, end)
  }
}
