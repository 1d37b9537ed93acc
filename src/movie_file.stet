// A movie as text that players can read, compare and share:
//
//     runedit 1
//     branch main
//     22 -
//     40 RB
//     current main
//
// Each branch lists its buttons, after the number of frames for which they're held. The last line
// is required, so a file that has lost its end is noticed.
part proofs/movie_file

import masks
import ./buttons { Buttons }
import ./inputs { Builder, Inputs, repeated }
import ./machine { max_frames }
import ./movie { Branches, Movie, Name }

const first_line = "runedit 1"
const usual_line_size = 6

pub data Damaged { line_number: Int, problem: Problem }

pub table Problem | message: LogLine {
  not_a_run       | "this isn't a run that this version of runedit can read"
  bad_line        | "expected a branch, or a count and some buttons after one"
  repeated_branch | "there's already a branch of this name"
  too_long        | "the branch has more frames than the console can count"
  bad_ending      | "the last line has to be `current` and the name of a branch"
}

// A saved movie is never refused, and comes back with every branch, and with the same one current.
// This is a function and not a lemma, so that its claim is about the calls that return.
fn read_back(saved: Movie) -> Movie {
  claim succeeds and result == saved

  decode(encode(saved))
}

pub fn encode(saved: Movie) -> Text {
  claim is_file_of(result, saved)

  var text = "{first_line}\n"
  text.reserve(usual_line_size * saved.branches.values().sum(branch => branch.run_count()))
  spec entries = saved.branches.entry_list()
  spec var done = 0
  spec var lines: [u8] = []
  for name, branch in saved.branches {
    // The text lists the first `done` branches, and the loop has the others still to come.
    invariant 0 <= done <= entries.size and _rest.entry_list() == entries[done..]
    invariant text == first_line + "\n" + lines and lists(lines, entries[..done])

    spec start = text.size
    add_branch(edit text, name, branch)
    proof lists_join(lines, entries[..done], text.bytes[start..], [
      MapEntry { key: name, value: branch },
    ])
    spec lines = lines + text.bytes[start..]
    spec done += 1
  }

  text.add("current {saved.current}\n")
  prove branch_lines(text, saved.current) == lines
  text
}

inline fn add_branch(edit text: Text, name: Name, branch: Inputs) {
  claim (old text).bytes.is_prefix_of(text)
  claim lists(text.bytes[old text.size..], [MapEntry { key: name, value: branch }])

  text.add("branch {name}\n")
  var stretches = branch.stretches()
  spec var spans: [u8] = []
  loop {
    invariant text == old text + heading(name) + spans and after_spans(spans).is_empty()
    invariant frames_in(spans) + stretches.frames() == branch.frames()

    (count, held) = stretches.next() else break
    letters = buttons.name(held)
    text.add("{count} {letters}\n")
    spec line = decimal(count) + " " + letters + "\n"
    proof {
      span_reads_back(count, letters, held)
      spans_join(spans, line)
    }

    spec spans = spans + line
  }
}

pub fn decode(file: [u8]) -> Movie {
  claim every saved: Movie {
    if is_file_of(file, saved) { succeeds and result == saved }
  }

  prove every saved: Movie {
    if is_file_of(file, saved) {
      has_parts(file, branch_lines(file, saved.current), saved.current)
    }
  } by {
    lists_whole_lines(branch_lines(file, saved.current), saved.branches.entry_list())
    parts_of_file(file, branch_lines(file, saved.current), saved.current)
  }

  text = file.trim_end()
  (header, rest) = cut_line(text)
  if header != first_line.bytes { fail Damaged { line_number: 1, problem: :not_a_run } }

  // This comes first, so that no memory is set aside for the frames of a file that was cut short.
  last_line_start = (rest.find_last('\n') else -1) + 1
  current = name_after("current ", rest[last_line_start..]) else fail bad_ending(text)
  Movie.of(read_branches(rest[..last_line_start]), current) else fail bad_ending(text)
}

fn bad_ending(text: [u8]) -> Damaged {
  Damaged { line_number: text.count(byte => byte == '\n') + 1, problem: :bad_ending }
}

// Reads the lines that are between the first and the last.
simd fn read_branches(lines: [u8]) -> Branches {
  claim every saved: Branches {
    if lists(lines, saved.entry_list()) { succeeds and result.entry_list() == saved.entry_list() }
  }

  var branches = Branches(), rest = lines, line_number = 2, seen = SeenLines {}
  var frames = Builder.new()
  while not rest.is_empty() {
    invariant frames.size == 0
    invariant every saved: Branches {
      if lists(lines, saved.entry_list()) { is_partly_read(saved, branches, rest) }
    }

    prove every saved: Branches {
      if lists(lines, saved.entry_list()) { is_next_branch(saved, branches, rest) }
    } by {
      next_branch(saved, branches, rest)
    }

    (line, after) = cut_line(rest)
    name = name_after("branch ", line) else fail Damaged { line_number, problem: :bad_line }
    if branches.has(name) { fail Damaged { line_number, problem: :repeated_branch } }
    line_number += 1
    rest = read_spans(after, edit line_number, edit seen, edit frames)
    branch = frames.finish()
    prove every other: Inputs {
      if other.frames() == branch.frames() { other == branch }
    } by {
      inputs.equal_frames_are_stored_alike(other, branch)
    }

    branches[name] = branch
  }

  branches
}

// Reads lines for as long as they have a count and some buttons, and returns what follows.
inline fn read_spans(
  text: [u8],
  edit line_number: Int,
  edit seen: SeenLines,
  edit frames: Builder,
) -> [u8] {
  from text
  spec whole = (old frames).frames() + frames_in(text)
  claim if succeeds {
    frames.frames() == whole and result == after_spans(text)
  } else {
    whole.size > max_frames
  }

  var rest = text
  loop {
    invariant frames.frames() + frames_in(rest) == whole and after_spans(rest) == after_spans(text)

    (count, held, size) = seen.span(rest) else return rest
    if count > max_frames - frames.size { fail Damaged { line_number, problem: :too_long } }
    frames.add(count, held)
    rest = rest[size..]
    line_number += 1
  }
}

// The first line without its LF or CR LF, and what follows.
fn cut_line(text: [u8]) -> ([u8], [u8]) {
  (line, some(after)) = text.cut('\n') else return (text, text[text.size..])
  (line.strip_suffix("\r") else line, after)
}

fn name_after(keyword: Str, line: [u8]) -> Name? {
  Name.of(try (try line.strip_prefix(keyword)).utf8())
}

// A run has the same few short lines over and over, so their meanings are kept in a hash table.
type SeenLines { slots: [SeenLine; 1024] = [SeenLine {}; 1024] }
  claim every slot in @slots {
    slot.bytes == 0
      or (first_span(slot.bytes.le_bytes()) is some((count, held, _))
        and count == slot.count
        and held == slot.held)
  }

type SeenLine { bytes: u64 = 0, count: u32 = 0, held: Buttons = 0 }

// The same as the function `span`.
inline fn SeenLines.span(edit self, text: [u8]) -> (Int, Buttons, Size)? {
  claim is_first_span(result, text)

  if text.size < 16 { return span(text) }
  size = masks.bitmask_x16(at => text[at] == '\n').trailing_zeros() + 1
  if size > 8 { return span(text) }

  bytes = text.load_le64(0) & (u64.max_value() >> (64 - 8 * size))
  prove text.find('\n') == size - 1
  proof short_line_in_word(text, size, bytes)
  edit slot = @slots[Int((bytes *% 0x9e37_79b9_7f4a_7c15) >> 54)]
  if slot.bytes != bytes {
    (count, held, _) = try span(text)
    slot = SeenLine { bytes, count: u32(count), held }
  }

  (slot.count, slot.held, size)
}

// If the first line is a count and some buttons, returns those and the line's size. The text has to
// end with a newline.
fn span(text: [u8]) -> (Int, Buttons, Size)? {
  claim is_first_span(result, text)

  if text.is_empty() { return none }
  var space = 0
  while text[space].is_digit() {
    invariant 0 <= space <= text.size and every at in 0..space { text[at].is_digit() }

    space += 1
  }

  if text[space] != ' ' { return none }
  var end = space + 1
  while text[end] != '\n' { end += 1 }

  letters = text[space + 1..end - Int(text[end - 1] == '\r')]
  (try text[..space].parse_digits(10), try buttons.parse(letters), end + 1)
}
