// How each level of a run went.
import ./buttons { Buttons }
import ./door { end_of, level_at }
import ./inputs { Inputs }
import ./machine { Machine, fresh, is_fresh, lags, max_frames }
import ./replay { is_exact }
import ./search { counts_up, deaths_of, level_of }

pub data Split {
  first: Size,
  last: Size,  // The door, or else the end of the run.
  ignored: Int,
  first_death: Size?,
  is_finished: Bool,
}

// One for each level that has frames.
pub fn all(inputs: Inputs) -> List<Split> {
  spec run = inputs.frames()
  claim if is_exact() and counts_up() {
    every level in 1..4 {
      (level <= result.size) == (end_of(run, level - 1) < run.size)
    }
  }

  claim result.size <= 3
  claim if is_exact() and counts_up() {
    every index, split in result { is_split(run, index + 1, split) }
  }

  var splits = List<Split>(), start = Machine {}
  while splits.size < door.last_level and start.frame() < inputs.size {
    invariant splits.size <= 3 and if is_exact() { is_fresh(start, run) }
    invariant if is_exact() and counts_up() {
      start.frame() == end_of(run, splits.size)
        and (start.frame() == run.size or level_of(start) == splits.size + 1)
        and every index, split in splits { is_split(run, index + 1, split) }
    }

    level = splits.size + 1
    end = door.play_through(inputs, level, start)
    proof if is_exact() { machine.lag_is_counted(run, start.frame(), end.frame()) }
    splits.push(Split {
      first: start.frame() + 1,
      last: end.frame(),
      ignored: end.lag_count() - start.lag_count(),
      first_death: first_death(start, inputs, end.frame()),
      is_finished: level_of(end) > level,
    })

    start = end
  }

  splits
}

// The count of deaths also changes when it wraps to 0, and then it hasn't gone up.
fn first_death(from: Machine, inputs: Inputs, last: Size) -> Size? {
  spec run = inputs.frames()
  proved require if is_exact() { is_fresh(from, run) and from.frame() <= last <= run.size }
  claim if is_exact() and counts_up() { is_first_death(run, from.frame() + 1, last, result) }

  var console = copy from
  while console.frame() < last {
    invariant if is_exact() {
      is_fresh(console, run) and from.frame() <= console.frame() <= last
    }

    invariant if is_exact() and counts_up() {
      every frame in from.frame() + 1..console.frame() + 1 { not dies(run, frame) }
    }

    deaths = deaths_of(console)
    console = search.play_until(console, inputs, last, :deaths_other_than(deaths))
    if deaths_of(console) > deaths { return console.frame() }
  }

  none
}

// Whether it's what a fresh run gives for this level.
spec fn is_split(run: [Buttons], level: Int, split: Split) -> Bool {
  run.size <= max_frames
    and split.first == end_of(run, level - 1) + 1
    and split.last == end_of(run, level)
    and split.first <= split.last
    and split.is_finished == (level_at(run, split.last) > level)
    and split.ignored == range_list(split.first, split.last + 1).count(frame => lags(run, frame))
    and is_first_death(run, split.first, split.last, split.first_death)
}

spec fn is_first_death(run: [Buttons], first: Int, last: Int, death: Size?) -> Bool {
  if death is some(found) {
    first <= found <= last
      and dies(run, found)
      and every frame in first..found { not dies(run, frame) }
  } else {
    every frame in first..last + 1 { not dies(run, frame) }
  }
}

spec fn dies(run: [Buttons], frame: Int) -> Bool {
  1 <= frame <= min(run.size, max_frames)
    and deaths_of(fresh(run, frame)) > deaths_of(fresh(run, frame - 1))
}
