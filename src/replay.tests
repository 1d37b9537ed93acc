import random
import ./plain { busy_inputs, winning_inputs }

// Plays the inputs in pieces of up to `longest` frames, and compares each stop with the processor.
fn expect_plain_replay(inputs: [Buttons], longest: Size, edit rng: random.Rng) {
  var fast = Machine {}, slow = Machine {}
  while fast.frame() < inputs.size {
    start = fast.frame()
    piece = inputs[start..].first_items(1 + rng.below(longest))
    wanted = if rng.below(2) == 0 { piece.size } else { 1 + rng.below(piece.size) }
    expect processor_agrees(slow, piece, stepped(slow, piece, wanted))

    var found = Lag.new(start + 1), ignored = List<Bool>()
    play(edit fast, piece, wanted, edit found, proof_only(inputs))
    expect wanted <= fast.frame() - start <= piece.size
    while slow.frame() < fast.frame() {
      slow.play(inputs[slow.frame()])
      ignored.push(slow.ignored_input())
    }

    expect fast.state.common_prefix(slow.state).size == memory.size
    expect found.marks(fast.frame()) == ignored
  }
}

// Follows the winning run for a while, to reach any part of any level, and then plays wildly.
fn wandering_inputs(edit rng: random.Rng) -> List<Buttons> {
  var inputs = winning_inputs()
  inputs.truncate(max(rng.below(inputs.size + 300) - 200, 0))
  for _ in 0..4 {
    for _ in 0..rng.below(20) { inputs.grow_by(1 + rng.below(25), Buttons(rng.below(64))) }
    inputs.extend(busy_inputs(rng.below(300), u64(rng.below(1 << 32))))
  }

  inputs
}

test "any run leaves every byte as the processor does, wherever it stops" (seed: u64) {
  set_time_limit(120s)
  var rng = random.new(seed)
  expect_plain_replay(wandering_inputs(edit rng), [3, 8, 40, 400][rng.below(4)], edit rng)
}

test "the winning run leaves every byte as the processor does" {
  var rng = random.new(1)
  expect_plain_replay(winning_inputs(), each(1, 2, 30, 5000), edit rng)
}

test "a replay is exact as an enemy walks under the hero, and on to the level's edge" {
  var inputs = List.filled(600, Buttons(0)), rng = random.new(1)
  inputs[208..230].fill(16)
  frames = plain.fresh_run(inputs)
  expect frames.any(console => memory.signed_word(console.state, game.enemies) == 28)
  expect_plain_replay(inputs, each(1, 600), edit rng)
}

test "a replay is exact as the tune's clock wraps" {
  set_time_limit(120s)
  var rng = random.new(1)
  expect_plain_replay(busy_inputs(90_000), 2000, edit rng)
}

// A turn is played differently if it has few inputs left, so this tries each side of that limit.
test "what the proofs assume holds at every frame of the winning run" {
  set_time_limit(120s)
  inputs = winning_inputs()
  size = each(1, 2, turn_limit - 1, turn_limit, 33)
  var console = Machine {}
  for start, held in inputs {
    piece = inputs[start..].first_items(size)
    for wanted in [1, piece.size] {
      expect processor_agrees(console, piece, stepped(console, piece, wanted))
    }

    console.play(held)
  }
}

test "a step with a wrong byte, the wrong lag or no frames isn't exact" {
  inputs = List.filled(40, Buttons(34))
  frames = plain.fresh_run(inputs)
  var spoiled = copy frames[35]
  spoiled.state[memory.registers] ^= 1
  expect processor_agrees(frames[30], inputs[30..], Step { console: frames[35], lag: 0 })
  for (console, lag) in [(spoiled, 0), (frames[35], 1), (frames[30], 0)] {
    expect not processor_agrees(frames[30], inputs[30..], Step { console, lag })
  }
}

// It would take days of play, or years, to get here.
test "a step is exact as the deaths wrap, and on the last frames that the console can count" {
  inputs = busy_inputs(600)
  var console = Machine {}
  for _ in 0..30 { console.play(0) }
  console.state.store_le16(game.deaths, 0xffff)
  console.state.store_le32(memory.lag_count, 0x7fff_fff0)
  console.state.store_le32(memory.frame_count, u32(max_frames - inputs.size))
  for start, held in inputs {
    piece = inputs[start..].first_items(40)
    expect processor_agrees(console, piece, stepped(console, piece, piece.size))
    console.play(held)
  }

  expect console.state.load_le16(game.deaths) < 100 and console.frame() == max_frames
}
