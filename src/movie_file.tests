import ./inputs { Inputs }
import ./movie { Splice }

const sample = "runedit 1\nbranch main\n2 -\n1 RB\nbranch empty\ncurrent main\n"

test "a file holds every branch, and says which is current" {
  read = decode(sample)
  expect read.inputs().list() == [0, 0, 34] and read.branches.keys() == ["main", "empty"]
  expect encode(read) == sample
  expect decode(sample.replace("\n", "\r\n")) == read
}

test "any movie reads back" (additions: List<(Name, List<Buttons>)>) {
  var made = Movie.new()
  for (name, inputs) in additions {
    if made.branches.has(name) { made.switch(name) } else { made.branch(name) }
    _ = made.apply(Splice { start: 0, count: 0, inputs })
  }

  expect read_back(made) == made
}

test "a file that has lost its end is refused" {
  expect decode(sample[..each(0..sample.size - 1)]) fails Damaged { .. }
}

fn damage(text: Str) -> (Int, Problem)? {
  _ = decode(text) catch e { return (e.line_number, e.problem) }
  none
}

test damage {
  "runedit 2\nbranch a\ncurrent a"                                 => (1, :not_a_run)
  "runedit 1\n3 R\nbranch a\ncurrent a"                            => (2, :bad_line)
  "runedit 1\nbranch a\n3 X\ncurrent a"                            => (3, :bad_line)
  "runedit 1\nbranch a\n3 R\n\x003 R\n10 R\n10 R\n10 R\ncurrent a" => (4, :bad_line)
  "runedit 1\nbranch a\n92233720368547755 \ncurrent a"             => (3, :bad_line)
  "runedit 1\nbranch a\n92233720368547755 R\ncurrent a"            => (3, :too_long)
  "runedit 1\nbranch a\n-3 R\ncurrent a"                           => (3, :bad_line)
  "runedit 1\nbranch a\nbranch a\ncurrent a"                       => (3, :repeated_branch)
  "runedit 1\nbranch a\n1 -\n4294967295 R\ncurrent a"              => (4, :too_long)
  "runedit 1\nbranch a\n2147483647 R\nc"                           => (4, :bad_ending)
  "runedit 1\nbranch a\ncurrent b"                                 => (3, :bad_ending)
}

// The format as it's described, a line at a time.
fn plain_decode(file: [u8]) -> Movie {
  lines = file.trim_end().lines()
  if lines.first() != first_line.bytes { fail Damaged { line_number: 1, problem: :not_a_run } }
  ending = Damaged { line_number: lines.size, problem: :bad_ending }
  current = name_after("current ", lines[lines.size - 1]) else fail ending

  var read = List<(Name, List<Buttons>)>()
  for line_number in 2..lines.size {
    line = lines[line_number - 1]
    bad_line = Damaged { line_number, problem: :bad_line }
    if name_after("branch ", line) is some(name) {
      if read.any(branch => branch.0 == name) {
        fail Damaged { line_number, problem: :repeated_branch }
      }

      read.push((name, []))
    } else {
      (count, some(letters)) = line.cut(' ') else fail bad_line
      edit latest = read.last() else fail bad_line
      latest.1.grow_by(
        count.parse_digits(10) else fail bad_line,
        buttons.parse(letters) else fail bad_line,
      )
    }
  }

  Movie.of(Map.of(read, branch => (branch.0, Inputs.of(branch.1))), current) else fail ending
}

const good_lines = [
  "1 R", "25 rb", "0 A", "007 R", "1030 R", "9 -", "3 LRUDAB", "12 AAAAAAA", "2 L\r", "branch b",
  "branch c\r",
]

const odd_lines = [
  "",
  "1",
  "1 ",
  " R",
  "1  R",
  "1 R ",
  "1 -R",
  "1 --",
  "1 \r",
  "1 R\r\r",
  "+1 R",
  "1: R",
  "1 é",
  "99999999999999999999 R",
  "current a",
]

test "any file is read or refused as it would be a line at a time" (picks: List<u8>) {
  var text = "runedit 1\nbranch a\n"
  for pick in picks {
    line = if pick < 240 {
      good_lines[pick % good_lines.size]
    } else {
      odd_lines[pick % odd_lines.size]
    }

    text.add("{line}\n")
  }

  text.add(each("current a", "current b\r\n\n", ""))
  expected = plain_decode(text) catch e {
    expect damage(text) == (e.line_number, e.problem)
    return
  }

  expect decode(text) == expected
}
