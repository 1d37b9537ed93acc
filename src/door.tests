import random
import ./plain

test "the example's doors are found, even on its last frame" {
  inputs = plain.winning_inputs()
  (level, frame) = each((1, 441), (2, 1108), (3, 1553))
  expect find(Inputs.of(inputs), level)?.frame() == frame
  expect find(Inputs.of(inputs[..frame]), level)?.frame() == frame
  expect find(Inputs.of(inputs[..frame - 1]), level) is none
}

test "from any frame before it, a door is the one that a fresh run has" (seed: u64) {
  set_time_limit(120s)
  var rng = random.new(seed)
  inputs = plain.varied_inputs(edit rng)
  frames = plain.fresh_run(inputs)
  doors = plain.doors(frames)
  for level in 1..=3 {
    door = doors.get(level - 1)
    from = frames[rng.below(door else frames.size)]
    expect find(Inputs.of(inputs), level, from) == door.map(number => frames[number])
  }
}
