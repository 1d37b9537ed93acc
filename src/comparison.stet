// Sets one branch against another.
import ./door
import ./inputs { Inputs }
import ./machine { Machine }

// A level that was finished, with how many frames it took.
pub data Time { frames: Int, door: Size }

// The times are those of the levels that each branch finishes.
pub data Comparison { first_difference: Size?, ours: List<Time>, theirs: List<Time> }

pub fn Comparison.of(ours: Inputs, theirs: Inputs) -> Comparison {
  same = ours.matching(0, theirs, 0)
  Comparison {
    first_difference: if same < max(ours.size, theirs.size) { same + 1 } else { none },
    ours: times(ours),
    theirs: times(theirs),
  }
}

fn times(inputs: Inputs) -> List<Time> {
  var found = List<Time>(), start = Machine {}
  while found.size < door.last_level and door.find(inputs, found.size + 1, start) is some(end) {
    found.push(Time { frames: end.frame() - start.frame(), door: end.frame() })
    start = end
  }

  found
}
