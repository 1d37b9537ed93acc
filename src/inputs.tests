import random

// Mostly short stretches, with some that are near a multiple of the longest run.
fn any_frames(edit rng: random.Rng, stretches: Size) -> List<Buttons> {
  var frames = List<Buttons>()
  for _ in 0..stretches {
    long = if rng.below(60) == 0 { max_run * (1 + rng.below(2)) - 2 } else { 0 }
    frames.grow_by(long + 1 + rng.below(3), Buttons(21 * rng.below(4)))
  }

  frames
}

test "after any edits, inputs agree with a plain list" (seed: u64) {
  set_time_limit(120s)
  var rng = random.new(seed), model = any_frames(edit rng, rng.below(5 * runs_per_block))
  var packed = Inputs.of(model)
  for _ in 0..8 {
    (before, model_before) = (copy packed, copy model)
    start = rng.below(model.size + 1)
    end = min(start + rng.below([3, 8, 5000, 50_000][rng.below(4)]), model.size)
    added = any_frames(edit rng, rng.below([2, 4, 3 * runs_per_block][rng.below(3)]))
    packed.replace_range(start, end, added)
    model.replace_range(start, end, added)
    expect packed.list() == model and packed == Inputs.of(model)

    (from, other_from) = (rng.below(model.size + 1), rng.below(model_before.size + 1))
    to = from + rng.below(model.size - from + 1)
    expect packed.between(from, to) == model[from..to]
    if from < model.size { expect packed.at(from) == model[from] }
    for (ours, theirs) in [(0, 0), (start + added.size, end), (from, other_from)] {
      expect packed.matching(ours, before, theirs)
        == model[ours..].common_prefix(model_before[theirs..]).size
    }
  }
}

test "a stretch comes out whole, however many runs it takes" {
  count = each(1, max_run, max_run + 1, 3 * max_run)
  packed = Inputs.of(List.filled(count, Buttons(5)) + [Buttons(6)])
  var stretches = packed.stretches()
  expect stretches.next() == (count, 5) and stretches.next() == (1, 6) and stretches.next() is none
}
