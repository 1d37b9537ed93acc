import random
import ./plain

fn expect_count_steps(frames: [Machine]) {
  for number in 1..frames.size { expect is_count_step(frames[number - 1], frames[number]) }
}

test "the level and the deaths only count up, in runs through every level" (seed: u64) {
  set_time_limit(120s)
  var rng = random.new(seed), inputs = plain.varied_inputs(edit rng)
  for _ in 0..40 { inputs.grow_by(1 + rng.below(25), Buttons(rng.below(64))) }
  expect_count_steps(plain.fresh_run(inputs))
}

test "the level and the deaths only count up as the deaths wrap" {
  var frames = plain.fresh_run(List.filled(30, Buttons(0)))[30..].map(console => console)
  frames[0].state.store_le16(game.deaths, 0xffff)
  for held in plain.busy_inputs(600) { frames.push(frames[frames.size - 1].played(held)) }
  expect_count_steps(frames)
  expect deaths_of(frames[600]) < 100
}

test "a step back or a step of two isn't counting up" {
  var changed = Machine {}
  changed.state.store_le16(each(game.level, game.deaths), each(2, 0xffff))
  expect not is_count_step(Machine {}, changed)
}
