// Finds doors. A level's door is the frame on which the level number goes up.
import ./buttons { Buttons }
import ./inputs { Inputs }
import ./machine { Machine, fresh, is_fresh, max_frames }
import ./replay { is_exact }
import ./search { counts_up, level_of }

// The garden that follows has no door.
pub const last_level = 3

pub type Level = Int where 1 <= it <= last_level

// The console at this level's door, or at the end of the run if it has none. Level 0's door is
// power-on.
pub fn play_through(inputs: Inputs, level: Int, from: Machine = Machine {}) -> Machine {
  spec run = inputs.frames()
  proved require if is_exact() { is_fresh(from, run) }
  proved require if is_exact() and counts_up() { level_of(from) <= level or from.frame() == 0 }
  claim if is_exact() { is_fresh(result, run) and from.frame() <= result.frame() }
  claim if is_exact() { level_of(result) > level or result.frame() == run.size }
  claim if is_exact() and counts_up() { result.frame() == end_of(run, level) }
  claim if is_exact() and counts_up() {
    if level_of(result) > level {
      is_door(run, level, result.frame()) and (level < 0 or level_of(result) == level + 1)
    } else {
      is_unfinished(run, level)
    }
  }

  end = search.play_until(from, inputs, inputs.size, :past_level(level))
  proof if is_exact() and counts_up() {
    if end.frame() > 0 { search.levels_rise(run, end.frame() - 1, end.frame()) }
    prove every frame in 0..from.frame() { level_at(run, frame) <= level } by {
      search.levels_rise(run, frame, from.frame())
    }

    prove every frame in end.frame()..run.size + 1 { level_at(run, frame) >= level_of(end) } by {
      search.levels_rise(run, end.frame(), frame)
    }
  }

  end
}

// The same, but it's none if the level is unfinished.
pub fn find(inputs: Inputs, level: Int, from: Machine = Machine {}) -> Machine? {
  spec run = inputs.frames()
  proved require if is_exact() { is_fresh(from, run) }
  proved require if is_exact() and counts_up() { level_of(from) <= level or from.frame() == 0 }
  claim if is_exact() and result is some(found) {
    is_fresh(found, run) and from.frame() <= found.frame()
  }

  claim if is_exact() and counts_up() {
    if result is some(found) {
      is_door(run, level, found.frame())
        and found.frame() == end_of(run, level)
        and (level < 0 or level_of(found) == level + 1)
    } else {
      is_unfinished(run, level)
    }
  }

  console = play_through(inputs, level, from)
  if level_of(console) > level { console } else { none }
}

pub spec fn level_at(run: [Buttons], frame: Int) -> Int {
  require 0 <= frame <= run.size, frame <= max_frames

  level_of(fresh(run, frame))
}

// Whether a fresh run is past the level from this frame on, and never before.
pub spec fn is_door(run: [Buttons], level: Int, door: Int) -> Bool {
  0 <= door <= run.size <= max_frames
    and every frame in 0..run.size + 1 { (level_at(run, frame) > level) == (frame >= door) }
}

pub spec fn is_unfinished(run: [Buttons], level: Int) -> Bool {
  run.size <= max_frames and every frame in 0..run.size + 1 { level_at(run, frame) <= level }
}

// The level's door, or else the run's last frame.
pub spec fn end_of(run: [Buttons], level: Int) -> Int {
  require run.size <= max_frames

  end_from(run, level, 0)
}

spec fn end_from(run: [Buttons], level: Int, from: Int) -> Int {
  require 0 <= from <= run.size <= max_frames
  decreases run.size - from
  claim from <= result <= run.size and (result == run.size or level_at(run, result) > level)
  claim every frame in from..result { level_at(run, frame) <= level }

  if from == run.size or level_at(run, from) > level {
    from
  } else {
    end_from(run, level, from + 1)
  }
}
