import ./movie { Splice }

const sample = "runedit 1\nbranch main\n2 -\n1 RB\nbranch empty\ncurrent main\n"

test "a file holds every branch, and says which is current" {
  read = decode(sample)
  expect read.inputs() == [0, 0, 34] and read.branches.keys() == ["main", "empty"]
  expect encode(read) == sample
  expect decode(sample.replace("\n", "\r\n")) == read
}

test "any movie reads back" (additions: List<(Name, List<Buttons>)>) {
  var made = Movie.new()
  for (name, inputs) in additions {
    if made.branches.has(name) { made.switch(name) } else { made.branch(name) }
    _ = made.apply(Splice { start: 0, count: 0, inputs })
  }

  expect decode(encode(made)) == made
}

test "a file that has lost its end is refused" {
  expect decode(sample[..each(0..sample.size - 1)]) fails Damaged { .. }
}

fn damage(text: Str) -> (Int, Problem)? {
  _ = decode(text) catch e { return (e.line_number, e.problem) }
  none
}

test damage {
  "runedit 2\nbranch a\ncurrent a"                    => (1, :not_a_run)
  "runedit 1\n3 R\nbranch a\ncurrent a"               => (2, :bad_line)
  "runedit 1\nbranch a\n3 X\ncurrent a"               => (3, :bad_line)
  "runedit 1\nbranch a\n-3 R\ncurrent a"              => (3, :bad_line)
  "runedit 1\nbranch a\nbranch a\ncurrent a"          => (3, :repeated_branch)
  "runedit 1\nbranch a\n1 -\n4294967295 R\ncurrent a" => (4, :too_long)
  "runedit 1\nbranch a\n2147483647 R\nc"              => (4, :bad_ending)
  "runedit 1\nbranch a\ncurrent b"                    => (3, :bad_ending)
}
