// Turns assembly language into a cartridge. It runs while the editor is built. A line is one of:
//
//     name = 0x10           a constant, which may use the names above it
//     name:                 a label
//     beq r1, r2+4, name    an instruction
//     data                  from here on, labels are addresses in the cartridge's data
//     bytes 1, 2, 'c'       data
//     text ..##..           data, with a byte for each character
//
// A value is numbers, characters and names joined by + and -. An operand may start with a register,
// from r1 to r15. A semicolon starts a comment.
import ./memory
import ./processor { Cartridge, Instruction, Operation, Register }

pub type Names = Map<Text, Int>
pub data Assembled { cartridge: Cartridge, names: Names }
pub data BadLine { number: Int }

// `names` holds those that the source may use without defining them.
pub fn assemble(source: Str, take names: Names) -> Assembled {
  // Instructions wait for a second pass, because they may name a label that's further down.
  var statements = List<(Int, Str)>(), rom = List<u8>(), is_in_data = false
  for index, whole_line in source.lines() {
    line = whole_line.cut(';').0.trim()
    bad_line = BadLine { number: index + 1 }
    if line.is_empty() { continue }
    if line == "data" {
      is_in_data = true
    } else if line.strip_prefix("text ") is some(text) {
      rom.extend(text)
    } else if line.strip_prefix("bytes ") is some(list) {
      for item in list.split(',') { rom.push(byte(item, names) else fail bad_line) }
    } else if line.strip_suffix(":") is some(label) {
      if names.has(label) { fail bad_line }
      names[label] = if is_in_data { memory.rom + rom.size } else { statements.size }
    } else if line.cut_text(" = ") is (name, some(definition)) {
      if names.has(name) { fail bad_line }
      names[name] = Int(word(definition, names) else fail bad_line)
    } else {
      statements.push((index + 1, line))
    }
  }

  var code = List<Instruction>()
  for (number, line) in statements {
    code.push(instruction(line, names) else fail BadLine { number })
  }

  Assembled { cartridge: Cartridge { code, rom }, names }
}

fn instruction(line: Str, names: Names) -> Instruction? {
  (mnemonic, rest) = line.cut(' ')
  operation = try Operation.from_name(mnemonic)
  parts = if rest is some(list) { list.split(',').map(part => part.trim()) } else { [] }
  var made = Instruction { operation }
  match operation {
    :wait => if not parts.is_empty() { return none }
    :pad => {
      [first] = parts else return none
      made.register = try register(first)
    }
    :jump => {
      [first] = parts else return none
      (made.base, made.offset) = try operand(first, names)
    }
    :beq | :bne | :blt | :bge => {
      [first, second, target] = parts else return none
      made.register = try register(first)
      (made.base, made.offset) = try operand(second, names)
      made.target = try word(target, names)
    }
    :set | :add | :sub | :mul | :mask | :shr | :load | :loadb | :store | :storeb | :call => {
      [first, second] = parts else return none
      made.register = try register(first)
      (made.base, made.offset) = try operand(second, names)
    }
  }

  made
}

// Register 0 has no name, so it stays zero.
fn register(text: Str) -> Register? {
  number = try (try text.strip_prefix("r")).parse_digits(10)
  if 1 <= number <= 15 { Register(number) } else { none }
}

fn operand(text: Str, names: Names) -> (Register, u16)? {
  first = text[..text.find_in_or_end(ascii_set("+-"))]
  base = register(first) else return (0, try word(text, names))
  (base, try word("0{text[first.size..]}", names))
}

fn byte(text: Str, names: Names) -> u8? { u8.of(try word(text, names)) }

// A negative value is stored in two's complement.
fn word(text: Str, names: Names) -> u16? {
  var total = 0
  for sum in text.split('+') {
    for index, part in sum.split('-').list() {
      if index == 0 and part.is_blank() and sum.has('-') { continue }
      amount = try u16.of(try term(part.trim(), names))
      total += if index == 0 { Int(amount) } else { -Int(amount) }
    }
  }

  if -0x8000 <= total <= 0xffff { u16.wrap(total) } else { none }
}

fn term(text: Str, names: Names) -> Int? {
  if text.bytes is ['\'', character, '\''] { return Int(character) }
  if text.strip_prefix("0x") is some(digits) { return digits.parse_digits(16) }
  text.parse_digits(10) else names.get(text)
}
