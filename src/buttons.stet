// The console's pad, and how its buttons are written.
import ./tables

// The buttons that are held during one frame, with a bit for each.
pub type Buttons = u8 where it < 64

// The letters are in the order of the bits: left, right, up, down, A and B.
pub const letters = "LRUDAB"

// Reads letters in any order and either case, or "-" for no buttons.
pub fn parse(text: [u8]) -> Buttons? {
  claim result == spelled(text)

  if text is ['-'] { return 0 }
  if text.is_empty() { return none }
  var held: u8 = 0
  for letter in text {
    prove bits[letter] == bit_of(letter)
    held |= bits[letter]
  }

  Buttons.of(held)
}

// The same, with no table.
pub spec fn spelled(text: [u8]) -> Buttons? {
  if text is ['-'] { return 0 }
  if text.is_empty() or bits_of(text) >= 64 { none } else { Buttons(bits_of(text)) }
}

spec fn bits_of(text: [u8]) -> u8 {
  last = text.last() else return 0
  bits_of(text[..text.size - 1]) | bit_of(last)
}

spec fn bit_of(letter: u8) -> u8 {
  match letter {
    'L' | 'l' => 1
    'R' | 'r' => 2
    'U' | 'u' => 4
    'D' | 'd' => 8
    'A' | 'a' => 16
    'B' | 'b' => 32
    else => 128
  }
}

// A byte that isn't one of the letters has a bit that no button does.
const bits: [u8; 256] =
  tables.of(byte => u8(1) << (letters.lower_ascii().bytes.find(u8(byte).lower_ascii()) else 7))

// The short form, such as "RB" or "-".
pub fn name(held: Buttons) -> Str {
  claim spelled(result) == held and every byte in result.bytes { byte > ' ' }

  names[held]
}

const names: List<Text> =
  List.filled_by(64, held => if held == 0 { "-" } else { columns(Buttons(held)).replace(".", "") })

// The form in which each button has a column, such as ".R...B".
pub fn columns(held: Buttons) -> Str { all_columns[held].as_str() }

const all_columns: [[Ascii; 6]; 64] = tables.of(held => {
  tables.of(bit => Ascii(if ((held >> bit) & 1) == 1 { letters[bit] } else { '.' }))
})

test parse {
  "-"  => 0
  "L"  => 1
  "bR" => 34
  ""   => none
  "RX" => none
  "R-" => none
}

expect columns(34) == ".R...B" and name(34) == "RB"

test "every name reads back" {
  held = Buttons(each(0..64))
  expect parse(name(held)) == held
}
