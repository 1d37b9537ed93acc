// Slow and obvious helpers that the tests share.
import random
import ./buttons { Buttons }
import ./machine { Machine }

// Every frame of a fresh run, starting with power-on.
pub fn fresh_run(inputs: [Buttons]) -> List<Machine> {
  var console = Machine {}, frames: List<Machine> = [Machine {}]
  for held in inputs {
    console.play(held)
    frames.push(console)
  }

  frames
}

// A player who mostly runs to the right, and jumps and dies a lot.
pub fn busy_inputs(count: Size, seed: u64 = 1) -> List<Buttons> {
  var rng = random.new(seed), inputs = List<Buttons>()
  while inputs.size < count {
    choices: [Buttons; 6] = [34, 34, 50, 50, 18, 9]
    inputs.grow_by(1 + rng.below(20), choices[rng.below(6)])
  }

  inputs.truncate(count)
  inputs
}
