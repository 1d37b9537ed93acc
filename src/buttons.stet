// The console's pad, and how its buttons are written.

// The buttons that are held during one frame, with a bit for each.
pub type Buttons = u8 where it < 64

// The letters are in the order of the bits: left, right, up, down, A and B.
pub const letters = "LRUDAB"

// Reads letters in any order and either case, or "-" for no buttons.
pub fn parse(text: Str) -> Buttons? {
  if text == "-" { return 0 }
  if text.is_empty() { return none }
  var held: u8 = 0
  for letter in text.upper_ascii().bytes { held |= u8(1) << try letters.find(letter) }
  Buttons.of(held)
}

// The short form, such as "RB" or "-".
pub fn name(held: Buttons) -> Text {
  if held == 0 { "-" } else { columns(held).replace(".", "") }
}

// The form in which each button has a column, such as ".R...B".
pub fn columns(held: Buttons) -> Text {
  var text = ""
  for bit in 0..letters.size {
    text.add(if ((held >> bit) & 1) == 1 { letters[bit..bit + 1] } else { "." })
  }

  text
}

test parse {
  "-"  => 0
  "L"  => 1
  "bR" => 34
  ""   => none
  "RX" => none
  "R-" => none
}

expect columns(34) == ".R...B" and name(34) == "RB"

test "every name reads back" {
  held = Buttons(each(0..64))
  expect parse(name(held)) == held
}
