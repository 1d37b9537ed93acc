import random
import ./game
import ./plain

// The splits as NOTES.md words them, a frame at a time.
fn plain_splits(inputs: [Buttons]) -> List<Split> {
  frames = plain.fresh_run(inputs)
  var splits = List<Split>()
  for number in 1..frames.size {
    (was, now) = (game.watch(frames[number - 1].state), game.watch(frames[number].state))
    if was.level > 3 { break }
    if splits.size < was.level {
      splits.push(Split {
        first: number,
        last: number,
        ignored: 0,
        first_death: none,
        is_finished: false,
      })
    }

    edit split = splits[was.level - 1]
    split.last = number
    split.ignored += Int(frames[number].ignored_input())
    if now.deaths > was.deaths and split.first_death is none { split.first_death = number }
    split.is_finished = now.level > was.level
  }

  splits
}

test "the splits are those of a fresh run" (seed: u64) {
  set_time_limit(120s)
  var rng = random.new(seed)
  inputs = plain.varied_inputs(edit rng)
  expect all(Inputs.of(inputs)) == plain_splits(inputs)
}

test "the splits are those of a fresh run that ends on a door or beside one" {
  inputs = plain.winning_inputs()[..each(1, 441, 1108, 1553) + each(-1, 0, 1)]
  expect all(Inputs.of(inputs)) == plain_splits(inputs)
}

test "the splits are those of a fresh run whose first death comes after a long wait" {
  waiting = plain.winning_inputs()[..1130] + List.filled(each(1000, 5000), Buttons(0))
  inputs = waiting + plain.busy_inputs(300)
  expect plain_splits(inputs)[2].first_death is some(frame) and frame > 2100
  expect all(Inputs.of(inputs)) == plain_splits(inputs)
}

// The hero dies on frame 71, and every 71 frames after that.
test "a death that takes the count back to 0 isn't the first" {
  inputs = List.filled(200, Buttons(34))
  var console = plain.fresh_run(inputs)[30]
  expect first_death(console, Inputs.of(inputs), 200) == 71
  console.state.store_le16(game.deaths, 0xffff)
  expect first_death(console, Inputs.of(inputs), 200) == 142
}
