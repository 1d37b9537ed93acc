// The format in plain terms, and lemmas about it. A *span* is a line with a count and some buttons.
part of movie_file

spec fn span_in(line: [u8]) -> (Int, Buttons)? {
  claim if result is some((count, _)) { count >= 0 }

  (digits, some(rest)) = line.cut(' ') else return none
  letters = if rest.last() == '\r' { rest[..rest.size - 1] } else { rest }
  (try digits.parse_digits(10), try buttons.spelled(letters))
}

// The first line's count and buttons, and its size.
spec fn first_span(text: [u8]) -> (Int, Buttons, Int)? {
  opaque

  claim if result is some((count, _, size)) {
    count >= 0 and 0 < size <= text.size and text[size - 1] == '\n' and text[0].is_digit()
  }

  end = try text.find('\n')
  (count, held) = try span_in(text[..end])
  (count, held, end + 1)
}

spec fn is_first_span(found: (Int, Buttons, Size)?, text: [u8]) -> Bool {
  (count, held, size) = first_span(text) else return found is none
  found is some(parts) and parts.0 == count and parts.1 == held and parts.2 == size
}

proof fn only_first_line_counts(text: [u8], other: [u8], size: Int) {
  require 0 < size <= min(text.size, other.size), text[size - 1] == '\n'
  require every at in 0..size { text[at] == other[at] }
  claim first_span(text) == first_span(other)

  unfold first_span(text)
  unfold first_span(other)
  prove text.find('\n') == other.find('\n')
  if text.find('\n') is some(end) { prove text[..end] == other[..end] }
}

proof fn short_line_in_word(text: [u8], size: Int, word: u64) {
  require 1 <= size <= 8 <= text.size, text[size - 1] == '\n'
  require word == (text.load_le64(0) & (u64.max_value() >> (64 - 8 * size)))
  claim word != 0 and first_span(word.le_bytes()) == first_span(text)

  prove every at in 0..size { word.le_bytes()[at] == text[at] } by { cases size }

  only_first_line_counts(text, word.le_bytes(), size)
}
