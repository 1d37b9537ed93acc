// The commands that were given as arguments, and then those on the lines of a file.

pub data Script { arguments: List<Text>, text: Text }

// How far a script has been read.
pub data Position { argument: Size = 0, offset: Size = 0 }

pub fn Script.ends_at(self, position: Position) -> Bool {
  position.argument == @arguments.size and position.offset >= @text.size
}

pub fn Script.next(self, edit position: Position) -> Str? {
  from self

  if @ends_at(position) { return none }
  if @arguments.get(position.argument) is some(argument) {
    position.argument += 1
    return argument[..]
  }

  start = position.offset
  line = @text[start..].cut('\n').0
  position.offset += line.size + 1
  if start == 0 { line.trim_prefix("\u{feff}") } else { line }
}

pub fn Script.has_command(self, name: Str) -> Bool {
  @arguments.any(line => line.trim() == name)
    or (@text.contains(name) and @text.lines().any(line => line.trim() == name))
}
