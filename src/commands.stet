// The commands that a player types, on the command line or at the editor's prompt.
import ./buttons { Buttons }
import ./editor { Editor }
import ./machine { max_frames }
import ./movie { Name, Splice }
import ./report

pub table Command | operands: Str           | purpose: Str {
  show            | "[FRAME]"               | "print a frame, and move the cursor to it"
  goto            | "FRAME"                 | "move the cursor"
  list            | "[FRAMES]"              | "print the buttons, and mark those that are ignored"
  lag             | "[FRAMES]"              | "print which frames ignored input"
  set             | "FRAMES BUTTONS"        | "hold just these buttons"
  press           | "FRAMES BUTTONS"        | "hold these buttons as well"
  release         | "FRAMES BUTTONS"        | "let go of these buttons"
  insert          | "FRAME COUNT [BUTTONS]" | "add frames before this one"
  append          | "COUNT [BUTTONS]"       | "add frames at the end"
  delete          | "FRAMES"                | "remove frames"
  undo            | ""                      | "take back this branch's last edit"
  branch          | "NAME"                  | "copy this branch to a new one, and switch to that"
  switch          | "NAME"                  | "go to another branch"
  drop            | "NAME"                  | "remove another branch"
  branches        | ""                      | "list the branches"
  snapshots       | ""                      | "print how the memory allowance is used"
  help            | ""                      | "print this list"
}

// A command that was refused, and so changed nothing.
pub data Refused { reason: Text }

// How many frames `list` prints on each side of the cursor, if it isn't given any.
const list_margin = 8

// What's left of a command once it has changed the movie and the cursor. It can't be refused.
pub type View =
  | nothing
  | visit(u32)  // The frame is played, so that there are snapshots near it, but isn't printed.
  | frame(u32)
  | listing(first: u32, last: u32)
  | lag(first: u32, last: u32)
  | no_frames
  | branches
  | snapshots
  | help

// Runs one command, and returns what it prints.
pub fn run(edit target: Editor, line: Str) -> Text {
  view = apply(edit target, line)
  var text = ""
  add_view(edit text, edit target, view)
  text
}

// Runs a command as far as it can without playing a frame. A blank line or a # comment does
// nothing.
pub fn apply(edit target: Editor, line: Str) -> View {
  words = line.words().list()
  if words.is_empty() or words[0].starts_with("#") { return :nothing }
  command = Command.from_name(words[0]) else refuse("there's no command {words[0]}: try help")
  dispatch(edit target, command, words[1..]) catch movie.Refusal(refusal) { refuse("{refusal}") }
}

pub fn add_view(edit text: Text, edit target: Editor, view: View) {
  match view {
    :nothing => {}
    :visit(number) => _ = target.machine_at(number)
    :frame(number) => report.add_frame(edit text, edit target, number)
    :listing(first, last) => report.add_listing(edit text, edit target, first, last)
    :lag(first, last) => report.add_lag(edit text, edit target, first, last)
    :no_frames => text.add("the run has no frames\n")
    :branches => text.add(report.branches(target))
    :snapshots => text.add(report.snapshots(edit target))
    :help => text.add(help())
  }
}

fn dispatch(edit target: Editor, command: Command, operands: [Str]) -> View {
  end = target.last_frame()
  match (command, operands) {
    (:show, []) => return :frame(u32(target.cursor))
    (:show | :goto, [word]) => {
      target.move_to(frame(target, word, 0, end))
      return if command is :show { :frame(u32(target.cursor)) } else { :visit(u32(target.cursor)) }
    }
    (:list | :lag, []) if end == 0 => return :no_frames
    (:list, []) => {
      first = max(target.cursor - list_margin, 1)
      return :listing(u32(first), u32(min(target.cursor + list_margin, end)))
    }
    (:list, [word]) => {
      (first, last) = frames(target, word)
      return :listing(u32(first), u32(last))
    }
    (:lag, []) => return :lag(1, u32(end))
    (:lag, [word]) => {
      (first, last) = frames(target, word)
      return :lag(u32(first), u32(last))
    }
    (:set, [range, word]) => change(edit target, range, held(word), keep: 0)
    (:press, [range, word]) => change(edit target, range, held(word), keep: 0xff)
    (:release, [range, word]) => change(edit target, range, 0, keep: ~held(word))
    (:insert, [word, count]) => insert(edit target, frame(target, word, 1, end + 1), count, 0)
    (:insert, [word, count, letters]) =>
      insert(edit target, frame(target, word, 1, end + 1), count, held(letters))
    (:append, [count]) => insert(edit target, end + 1, count, 0)
    (:append, [count, letters]) => insert(edit target, end + 1, count, held(letters))
    (:delete, [range]) => {
      (first, last) = frames(target, range)
      target.apply(Splice { start: first - 1, count: last - first + 1, inputs: [] })
    }
    (:undo, []) => if not target.undo() { refuse("this branch has no edit to undo") }
    (:branch, [word]) => target.branch(name(word))
    (:switch, [word]) => target.switch(name(word))
    (:drop, [word]) => target.drop(name(word))
    (:branches, []) => return :branches
    (:snapshots, []) => return :snapshots
    (:help, []) => return :help
    else => refuse("usage: {command.name} {command.operands}".trim_end())
  }

  :nothing
}

// In each frame of the range, keeps the buttons that are in `keep`, and presses `added`.
fn change(edit target: Editor, range: Str, added: Buttons, keep: u8) {
  (first, last) = frames(target, range)
  inputs = target.movie.inputs().between(first - 1, last).map(was => Buttons((was & keep) | added))
  target.apply(Splice { start: first - 1, count: inputs.size, inputs })
}

fn insert(edit target: Editor, before: Size, count_word: Str, pressed: Buttons) {
  count = count_word.parse_digits(10) else refuse("{count_word} isn't a number of frames")
  if count == 0 { refuse("add at least one frame") }
  if count > max_frames - target.last_frame() { fail movie.Refusal.too_long }
  target.apply(Splice { start: before - 1, count: 0, inputs: List.filled(count, pressed) })
}

pub fn help() -> Text {
  var text = ""
  for command in Command.all {
    text.add("{"{command.name} {command.operands}".pad_end(30)}{command.purpose}\n")
  }

  text.add("A FRAME is a number, `here` or `end`. FRAMES is one of those, or FIRST..LAST.\n")
  text + "BUTTONS is letters from {buttons.letters}, or - for none. A jumps, and B runs.\n"
}

fn frame(target: Editor, word: Str, lowest: Size, highest: Size) -> Size {
  number = match word {
    "here" => target.cursor
    "end" => target.last_frame()
    else => word.parse_digits(10) else refuse("{word} isn't a frame")
  }

  if number < lowest {
    refuse("frame 0 is power-on, and the inputs start at frame 1")
  }

  if number > highest {
    refuse("frame {number} is past the end, which is {target.last_frame()}")
  }

  number
}

// The first and the last, which both have inputs.
fn frames(target: Editor, range: Str) -> (Size, Size) {
  (from, to) = range.cut_text("..")
  if from.is_empty() or to == "" { refuse("write both ends of {range}") }
  first = frame(target, from, 1, target.last_frame())
  last = frame(target, to else from, 1, target.last_frame())
  if last < first { refuse("{range} runs backward") }
  (first, last)
}

fn held(word: Str) -> Buttons {
  buttons.parse(word) else refuse("{word} isn't buttons: use letters from {buttons.letters}, or -")
}

fn name(word: Str) -> Name {
  Name.of(word) else refuse("a branch's name is one printable word")
}

fn refuse(reason: Str) -> never { fail Refused { reason } }
