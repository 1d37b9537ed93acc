// Slow and obvious helpers that the tests share.
import random
import ./buttons { Buttons }
import ./game
import ./machine { Machine }
import ./movie_file
import ./timeline { Policy }

// Every frame of a fresh run, starting with power-on.
pub fn fresh_run(inputs: [Buttons]) -> List<Machine> {
  var console = Machine {}, frames: List<Machine> = [Machine {}]
  for held in inputs {
    console.play(held)
    frames.push(console)
  }

  frames
}

// A player who mostly runs to the right, and jumps and dies a lot.
pub fn busy_inputs(count: Size, seed: u64 = 1) -> List<Buttons> {
  var rng = random.new(seed), inputs = List<Buttons>()
  while inputs.size < count {
    choices: [Buttons; 6] = [34, 34, 50, 50, 18, 9]
    inputs.grow_by(1 + rng.below(20), choices[rng.below(6)])
  }

  inputs.truncate(count)
  inputs
}

// The full-screen editor's policy for slots of one frame, and one like a script's for wider ones.
pub fn with_slots(slot_size: timeline.SlotSize) -> Policy {
  Policy { slot_size, follows_listings: slot_size > 1 }
}

pub const winning_run: Str = embed "../examples/win.run"

pub fn winning_inputs() -> List<Buttons> { movie_file.decode(winning_run).inputs().list() }

// The frames of a fresh run on which the level number goes up.
pub fn doors(frames: [Machine]) -> List<Size> {
  var found = List<Size>()
  for number in 1..frames.size {
    if game.watch(frames[number].state).level > game.watch(frames[number - 1].state).level {
      found.push(number)
    }
  }

  found
}

// The buttons that the game read after the frame `start`, up to the frame `last`.
pub fn reads(inputs: [Buttons], frames: [Machine], start: Size, last: Size) -> List<Buttons> {
  var found = List<Buttons>()
  for number in start + 1..=last {
    if not frames[number].ignored_input() { found.push(inputs[number - 1]) }
  }

  found
}

// Adds frames until the game has had each of the reads. Each frame holds the next of them.
pub fn followed_by_reads(before: [Buttons], wanted: [Buttons]) -> List<Buttons> {
  var inputs = copy before, console = Machine {}, done = 0
  for held in before { console.play(held) }
  while done < wanted.size {
    console.play(wanted[done])
    inputs.push(wanted[done])
    if not console.ignored_input() { done += 1 }
  }

  inputs
}

// Mostly follows the winning run, but may die first in any level, slip, stop early or play on.
// Its ignored frames hold anything.
pub fn varied_inputs(edit rng: random.Rng) -> List<Buttons> {
  winning = winning_inputs()
  frames = fresh_run(winning)
  var console = Machine {}, inputs = List<Buttons>()
  for (start, door) in [(0, 441), (441, 1108), (1108, 1553)] {
    deaths = game.watch(console.state).deaths
    for held in busy_inputs(600 * Int(rng.below(3) == 0), u64(rng.below(1 << 32))) {
      if game.watch(console.state).deaths > deaths { break }
      console.play(held)
      inputs.push(held)
    }

    var wanted = reads(winning, frames, start, door)
    if rng.below(3) == 0 {
      wanted.insert(rng.below(wanted.size), Buttons(rng.below(64)))
    }

    for held in wanted {
      loop {
        console.play(held)
        inputs.push(if console.ignored_input() { Buttons(rng.below(64)) } else { held })
        if not console.ignored_input() { break }
      }
    }
  }

  inputs.extend(busy_inputs(rng.below(60)))
  if rng.below(4) == 0 { inputs.truncate(rng.below(inputs.size)) }
  inputs
}
