// The format in plain terms, and lemmas about it. A *span* is a line with a count and some buttons.
part of movie_file

spec fn span_in(line: [u8]) -> (Int, Buttons)? {
  claim if result is some((count, _)) { count >= 0 }

  (digits, some(rest)) = line.cut(' ') else return none
  letters = if rest.last() == '\r' { rest[..rest.size - 1] } else { rest }
  (try digits.parse_digits(10), try buttons.spelled(letters))
}

// The first line's count and buttons, and its size.
spec fn first_span(text: [u8]) -> (Int, Buttons, Int)? {
  opaque

  claim if result is some((count, _, size)) {
    count >= 0 and 0 < size <= text.size and text[size - 1] == '\n' and text[0].is_digit()
  }

  end = try text.find('\n')
  (count, held) = try span_in(text[..end])
  (count, held, end + 1)
}

spec fn is_first_span(found: (Int, Buttons, Size)?, text: [u8]) -> Bool {
  (count, held, size) = first_span(text) else return found is none
  found is some(parts) and parts.0 == count and parts.1 == held and parts.2 == size
}

proof fn only_first_line_counts(text: [u8], other: [u8], size: Int) {
  require 0 < size <= min(text.size, other.size), text[size - 1] == '\n'
  require every at in 0..size { text[at] == other[at] }
  claim first_span(text) == first_span(other)
}

proof fn short_line_in_word(text: [u8], size: Int, word: u64) {
  require 1 <= size <= 8 <= text.size, text[size - 1] == '\n'
  require word == (text.load_le64(0) & (u64.max_value() >> (64 - 8 * size)))
  claim word != 0 and first_span(word.le_bytes()) == first_span(text)

  prove every at in 0..size { word.le_bytes()[at] == text[at] }
}

// The frames of the spans that the text starts with.
spec fn frames_in(text: [u8]) -> [Buttons] {
  decreases text.size

  (count, held, size) = first_span(text) else return []
  repeated(count, held) + frames_in(text[size..])
}

spec fn after_spans(text: [u8]) -> [u8] {
  decreases text.size
  claim result.size <= text.size and result == text[text.size - result.size..]
  claim result.size == text.size or text[text.size - result.size - 1] == '\n'

  (_, _, size) = first_span(text) else return text
  after_spans(text[size..])
}

proof fn span_reads_back(count: Size, letters: [u8], held: Buttons) {
  require buttons.spelled(letters) == held, every byte in letters { byte > ' ' }

  spec line = decimal(count) + " " + letters + "\n"
  claim frames_in(line) == repeated(count, held) and after_spans(line).is_empty()

  number_reads_back(count, 0)
  words = line[..line.size - 1]
  prove line.find('\n') == words.size and words.find(' ') == decimal(count).size
}

proof fn spans_join(spans: [u8], more: [u8]) {
  require after_spans(spans).is_empty() or not after_spans(spans)[0].is_digit()
  decreases spans.size
  claim if after_spans(spans).is_empty() {
    frames_in(spans + more) == frames_in(spans) + frames_in(more)
      and after_spans(spans + more) == after_spans(more)
  } else {
    frames_in(spans + more) == frames_in(spans)
      and after_spans(spans + more) == after_spans(spans) + more
  }

  if first_span(spans) is some((_, _, size)) {
    only_first_line_counts(spans, spans + more, size)
    spans_join(spans[size..], more)
  }
}

type Entry = MapEntry<Name, Inputs>

spec fn heading(name: Name) -> [u8] { "branch " + name + "\n" }

// Whether the text has just these branches, each as its heading and then its spans.
spec fn lists(text: [u8], entries: [Entry]) -> Bool {
  decreases entries.size

  first = entries.first() else return text.is_empty()
  spans = text.strip_prefix(heading(first.key)) else return false
  frames_in(spans) == first.value.frames() and lists(after_spans(spans), entries[1..])
}

proof fn lists_whole_lines(text: [u8], entries: [Entry]) {
  require lists(text, entries)
  decreases entries.size
  claim text.is_empty() or (text[0] == 'b' and text[text.size - 1] == '\n')

  if entries.first() is some(first) {
    lists_whole_lines(after_spans(text[heading(first.key).size..]), entries[1..])
  }
}

proof fn lists_join(text: [u8], entries: [Entry], more: [u8], others: [Entry]) {
  require lists(text, entries), lists(more, others)
  decreases entries.size
  claim lists(text + more, entries + others)

  if entries.first() is some(first) {
    spans = text[heading(first.key).size..]
    spans_join(spans, more)
    lists_join(after_spans(spans), entries[1..], more, others)
  }
}

spec fn is_partly_read(saved: Branches, read: Branches, rest: [u8]) -> Bool {
  read.entry_list().is_prefix_of(saved.entry_list())
    and lists(rest, saved.entry_list()[read.size..])
}

// What the reader finds at the start of `rest`.
spec fn is_next_branch(saved: Branches, read: Branches, rest: [u8]) -> Bool {
  next = saved.entry_list().get(read.size) else return false
  (line, some(spans)) = rest.cut('\n') else return false
  line == "branch " + next.key
    and line.last() != '\r'
    and not read.has(next.key)
    and frames_in(spans) == next.value.frames()
    and lists(after_spans(spans), saved.entry_list()[read.size + 1..])
}

proof fn next_branch(saved: Branches, read: Branches, rest: [u8]) {
  require is_partly_read(saved, read, rest), not rest.is_empty()
  claim is_next_branch(saved, read, rest)

  name = saved.entry_list()[read.size].key
  movie.names_have_no_spaces(name)
}

// What's between a file's first line and its last.
spec fn branch_lines(file: [u8], current: Name) -> [u8] {
  file.slice(first_line.size + 1, file.size - "current \n".size - current.size) else []
}

pub spec fn is_file_of(file: [u8], saved: Movie) -> Bool {
  lines = branch_lines(file, saved.current)
  file == first_line + "\n" + lines + "current " + saved.current + "\n"
    and lists(lines, saved.branches.entry_list())
}

// Whether the reader cuts the file into these parts.
spec fn has_parts(file: [u8], lines: [u8], current: Name) -> Bool {
  (header, some(rest)) = file.trim_end().cut('\n') else return false
  header == first_line
    and rest == lines + "current " + current
    and (rest.find_last('\n') else -1) + 1 == lines.size
}

proof fn parts_of_file(file: [u8], lines: [u8], current: Name) {
  require file == first_line + "\n" + lines + "current " + current + "\n"
  require lines.is_empty() or lines[lines.size - 1] == '\n'
  claim has_parts(file, lines, current)

  movie.names_have_no_spaces(current)
  prove file.trim_end() == file[..file.size - 1]
}
