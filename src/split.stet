// How each level of a run went.
import ./door
import ./game
import ./inputs { Inputs }
import ./machine { Machine }
import ./search

pub data Split {
  first: Size,
  last: Size,  // The door, or else the end of the run.
  ignored: Int,
  first_death: Size?,
  is_finished: Bool,
}

// One for each level that has frames.
pub fn all(inputs: Inputs) -> List<Split> {
  var splits = List<Split>(), start = Machine {}
  while splits.size < door.last_level and start.frame() < inputs.size {
    level = splits.size + 1
    end = door.play_through(inputs, level, start)
    splits.push(Split {
      first: start.frame() + 1,
      last: end.frame(),
      ignored: end.lag_count() - start.lag_count(),
      first_death: first_death(start, inputs, end.frame()),
      is_finished: door.level_of(end) > level,
    })

    start = end
  }

  splits
}

// The count of deaths also changes when it wraps to 0, and then it hasn't gone up.
fn first_death(from: Machine, inputs: Inputs, last: Size) -> Size? {
  var console = copy from
  while console.frame() < last {
    deaths = game.watch(console.state).deaths
    console = search.play_until(console, inputs, last, :deaths_other_than(deaths))
    if game.watch(console.state).deaths > deaths { return console.frame() }
  }

  none
}
