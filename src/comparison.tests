import random
import ./plain

fn first_difference(ours: List<Buttons>, theirs: List<Buttons>) -> Size? {
  Comparison.of(Inputs.of(ours), Inputs.of(theirs)).first_difference
}

test first_difference {
  [], []               => none
  [1, 2], [1, 2]       => none
  [], [0]              => 1
  [1, 2, 0], [1, 2]    => 3
  [1, 2, 4], [1, 4, 4] => 2
}

test "a comparison's times are those of fresh runs" (seed: u64) {
  set_time_limit(120s)
  var rng = random.new(seed)
  (ours, theirs) = (plain.varied_inputs(edit rng), plain.varied_inputs(edit rng))
  compared = Comparison.of(Inputs.of(ours), Inputs.of(theirs))
  for (inputs, found) in [(ours, compared.ours), (theirs, compared.theirs)] {
    doors = plain.doors(plain.fresh_run(inputs))
    expect found.map(time => time.door) == doors
    for index, frame in doors { expect found[..index + 1].sum(time => time.frames) == frame }
  }
}
