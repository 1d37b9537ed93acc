// A movie as text that players can read, compare and share:
//
//     runedit 1
//     branch main
//     22 -
//     40 RB
//     current main
//
// Each branch lists its buttons, after the number of frames for which they're held. The last line
// is required, so a file that has lost its end is noticed.
import ./buttons { Buttons }
import ./machine { max_frames }
import ./movie { Branches, Movie, Name }

const first_line = "runedit 1"

pub data Damaged { line_number: Int, problem: Problem }

pub table Problem | message: LogLine {
  not_a_run       | "this isn't a run that this version of runedit can read"
  bad_line        | "expected a branch, or a count and some buttons after one"
  repeated_branch | "there's already a branch of this name"
  too_long        | "the branch has more frames than the console can count"
  bad_ending      | "the last line has to be `current` and the name of a branch"
}

pub fn encode(saved: Movie) -> Text {
  var text = "{first_line}\n"
  for name, inputs in saved.branches {
    text.add("branch {name}\n")
    var start = 0
    while start < inputs.size {
      held = inputs[start]
      count = inputs[start..].find_where(other => other != held) else (inputs.size - start)
      text.add("{count} {buttons.name(held)}\n")
      start += count
    }
  }

  text.add("current {saved.current}\n")
  text
}

pub fn decode(file: [u8]) -> Movie {
  lines = file.trim_end().lines()
  if lines.first() != first_line.bytes { fail Damaged { line_number: 1, problem: :not_a_run } }

  // This comes first, so that no memory is set aside for the frames of a file that was cut short.
  bad_ending = Damaged { line_number: lines.size, problem: :bad_ending }
  current = name_after("current ", lines[lines.size - 1]) else fail bad_ending

  var branches = Branches(), latest: Name? = none
  for index in 1..lines.size - 1 {
    read_line(lines[index], edit branches, edit latest) catch problem {
      fail Damaged { line_number: index + 1, problem }
    }
  }

  Movie.of(branches, current) else fail bad_ending
}

fn read_line(line: [u8], edit branches: Branches, edit latest: Name?) {
  if name_after("branch ", line) is some(name) {
    if branches.has(name) { fail Problem.repeated_branch }
    branches[name] = []
    latest = name
    return
  }

  (count, held) = span(line) else fail Problem.bad_line
  edit inputs = branches[latest else fail Problem.bad_line]
  if count > max_frames - inputs.size { fail Problem.too_long }
  inputs.grow_by(count, held)
}

fn name_after(keyword: Str, line: [u8]) -> Name? {
  Name.of(try (try line.strip_prefix(keyword)).utf8())
}

fn span(line: [u8]) -> (Int, Buttons)? {
  (count, held) = (try line.utf8()).cut(' ')
  (try count.parse_digits(10), try buttons.parse(try held))
}
