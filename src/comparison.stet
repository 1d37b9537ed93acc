// Sets one branch against another.
import ./buttons { Buttons }
import ./door { end_of, is_door, is_unfinished }
import ./inputs { Inputs }
import ./machine { Machine, is_fresh }
import ./replay { is_exact }
import ./search { counts_up, level_of }

// A level that was finished, with how many frames it took.
pub data Time { frames: Int, door: Size }

// The times are those of the levels that each branch finishes.
pub data Comparison { first_difference: Size?, ours: List<Time>, theirs: List<Time> }

pub fn Comparison.of(ours: Inputs, theirs: Inputs) -> Comparison {
  spec left = ours.frames()
  spec right = theirs.frames()
  claim if result.first_difference is some(frame) {
    left.get(frame - 1) != right.get(frame - 1) and left[..frame - 1] == right[..frame - 1]
  } else {
    left == right
  }

  claim if is_exact() and counts_up() {
    are_times(left, result.ours) and are_times(right, result.theirs)
  }

  same = ours.matching(0, theirs, 0)
  Comparison {
    first_difference: if same < max(ours.size, theirs.size) { same + 1 } else { none },
    ours: times(ours),
    theirs: times(theirs),
  }
}

fn times(inputs: Inputs) -> List<Time> {
  spec run = inputs.frames()
  claim if is_exact() and counts_up() { are_times(run, result) }

  var found = List<Time>(), start = Machine {}
  while found.size < door.last_level {
    invariant if is_exact() and counts_up() {
      is_door(run, found.size, start.frame())
        and level_of(start) == found.size + 1
        and every index, time in found { is_time(run, index + 1, time) }
    }

    end = door.find(inputs, found.size + 1, start) else break
    found.push(Time { frames: end.frame() - start.frame(), door: end.frame() })
    start = end
  }

  found
}

// Whether they're what a fresh run gives, for just the levels that it finishes.
spec fn are_times(run: [Buttons], times: [Time]) -> Bool {
  (times.size == 3 or (times.size < 3 and is_unfinished(run, times.size + 1)))
    and every index, time in times { is_time(run, index + 1, time) }
}

spec fn is_time(run: [Buttons], level: Int, time: Time) -> Bool {
  is_door(run, level, time.door) and time.frames == time.door - end_of(run, level - 1)
}
