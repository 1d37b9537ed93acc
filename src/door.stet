// Finds doors. A level's door is the frame on which the level number goes up.
import ./game
import ./inputs { Inputs }
import ./machine { Machine }
import ./search

// The garden that follows has no door.
pub const last_level = 3

pub type Level = Int where 1 <= it <= last_level

pub fn level_of(console: Machine) -> Int { game.watch(console.state).level }

// The console at this level's door, or at the end of the run if it has none. Level 0's door is
// power-on. `from` is any frame of the run that's in this level or an earlier one.
pub fn play_through(inputs: Inputs, level: Int, from: Machine = Machine {}) -> Machine {
  search.play_until(from, inputs, inputs.size, :past_level(level))
}

// The same, but it's none if the level is unfinished.
pub fn find(inputs: Inputs, level: Int, from: Machine = Machine {}) -> Machine? {
  console = play_through(inputs, level, from)
  if level_of(console) > level { console } else { none }
}
