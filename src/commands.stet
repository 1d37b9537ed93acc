// The commands that a player types, on the command line or at the editor's prompt.
part meaning

import ./action { Action, View }
import ./buttons { Buttons }
import ./door
import ./editor { Editor }
import ./graft { Graft }
import ./inputs { repeated }
import ./machine { max_frames }
import ./movie { Name, Splice }
import ./printout { Printout }
import ./replay { is_exact }
import ./report
import ./search { counts_up }

pub table Command | operands: Str           | purpose: Str {
  show            | "[FRAME]"               | "print a frame, and move the cursor to it"
  goto            | "FRAME"                 | "move the cursor"
  list            | "[FRAMES]"              | "print the buttons, and mark those that are ignored"
  lag             | "[FRAMES]"              | "print which frames ignored input"
  set             | "FRAMES BUTTONS"        | "hold just these buttons"
  press           | "FRAMES BUTTONS"        | "hold these buttons as well"
  release         | "FRAMES BUTTONS"        | "let go of these buttons"
  insert          | "FRAME COUNT [BUTTONS]" | "add frames before this one"
  append          | "COUNT [BUTTONS]"       | "add frames at the end"
  delete          | "FRAMES"                | "remove frames"
  undo            | ""                      | "take back this branch's last edit"
  branch          | "NAME"                  | "copy this branch to a new one, and switch to that"
  switch          | "NAME"                  | "go to another branch"
  drop            | "NAME"                  | "remove another branch"
  restore         | "NAME"                  | "bring back a branch that you dropped"
  branches        | ""                      | "list the branches"
  splits          | ""                      | "print each level's frames, lag and first death"
  compare         | "NAME"                  | "set this branch against that one, level by level"
  graft           | "LEVEL NAME"            | "play this level as that branch does"
  snapshots       | ""                      | "print how the memory allowance is used"
  help            | ""                      | "print this list"
}

// A command that was refused, and so changed nothing.
pub data Refused { reason: Text }

// How many frames `list` prints on each side of the cursor, if it isn't given any.
const list_margin = 8

// The most frames that one command may add, so that a mistyped count can't freeze the editor.
const max_added = 10_000_000

// What a command did, and what it prints.
pub data Done { action: Action, output: Text }

// Runs one command.
pub fn run(edit target: Editor, line: Str) -> Done {
  spec typed = line.words().list()
  claim if fails { identical(target, old target) }
  claim if edited(old target, typed) is some(wanted) {
    succeeds and target.movie.frames() == wanted
  }

  claim if succeeds { has_done_as_typed(old target, target, typed) }

  claim if typed is ["splits" | "compare", ..] {
    identical(target.movie, old target.movie) and target.cursor == old target.cursor
  }

  // However a count is mistyped, it can't add more than this.
  claim if typed is ["insert" | "append", ..] {
    target.last_frame() <= (old target).last_frame() + 10_000_000
  }

  // A branch stays as it is, unless the command drops it, or is an edit, a graft or an undo of it.
  claim every named, was in old target.movie.branches {
    target.movie.branches.get(named) == was
      or (typed is ["drop", word] and word == named)
      or (named == old target.movie.current
        and (typed is ["undo"] | ["graft", _, _] or edited(old target, typed) is not none))
  }

  // A dropped branch is kept until it's restored, or another is dropped under its name.
  claim every named: Name {
    target.restorable(named) == (old target).restorable(named)
      or (typed is ["drop" | "restore", word] and word == named)
  }

  parsed = parse(target, line)
  view = perform(edit target, parsed)
  var out = Printout.new()
  add_view(edit out, edit target, view)
  Done { action: parsed, output: out.whole() }
}

// Runs a command as far as it can without playing a frame.
pub fn perform(edit target: Editor, parsed: Action) -> View {
  action.perform(edit target, parsed) catch refusal { refuse("{refusal}") }
}

pub fn add_view(edit out: Printout, edit target: Editor, view: View) {
  claim identical(target.movie, old target.movie) and target.cursor == old target.cursor

  match view {
    :nothing => {}
    :visit(number) => _ = target.machine_at(number)
    :frame(number) => report.add_frame(edit out, edit target, number)
    :listing(first, last) => report.add_listing(edit out.text, edit target, first, last)
    :lag(first, last) => report.add_lag(edit out.text, edit target, first, last)
    :no_frames => out.text.add("the run has no frames\n")
    :branches => out.text.add(report.branches(target))
    :splits => out.text.add(report.splits(target))
    :comparison(other) => out.text.add(report.comparison(target, other))
    :snapshots => out.text.add(report.snapshots(edit target))
    :help => out.text.add(help())
  }
}

// A blank line or a # comment does nothing.
pub fn parse(target: Editor, line: Str) -> Action {
  spec typed = line.words().list()
  claim if succeeds { means(target, typed, result) } else { edited(target, typed) is none }

  // No command has five words, so any more make no difference.
  var words: [Str; 5] = [""; 5], word_count = 0
  for word in line.words() {
    invariant word_count < 5 and words[..word_count] + _rest.remaining() == typed

    words[word_count] = word
    word_count += 1
    if word_count == words.size { break }
  }

  parse_words(target, words[..word_count])
}

fn parse_words(target: Editor, words: [Str]) -> Action {
  claim if succeeds { means(target, words, result) } else { edited(target, words) is none }

  if words.is_empty() or words[0].starts_with("#") { return :look(:nothing) }
  command = Command.from_name(words[0]) else refuse("there's no command {words[0]}: try help")
  (cursor, end) = (target.cursor, target.last_frame())
  match (command, words[1..]) {
    (:show, []) => :show(cursor)
    (:show, [word]) => :show(frame(target, word, 0, end))
    (:goto, [word]) => :goto(frame(target, word, 0, end))
    (:list | :lag | :splits, []) if end == 0 => :look(:no_frames)
    (:list, []) => :look(:listing(max(cursor - list_margin, 1), min(cursor + list_margin, end)))
    (:lag, []) => :look(:lag(1, end))
    (:list | :lag, [range]) => {
      (first, last) = frames(target, range)
      :look(if command is :list { :listing(first, last) } else { :lag(first, last) })
    }
    (:set, [range, word]) => change(target, range, held(word), keep: 0)
    (:press, [range, word]) => change(target, range, held(word), keep: 0xff)
    (:release, [range, word]) => change(target, range, 0, keep: ~held(word))
    (:insert, [word, count]) => insert(target, frame(target, word, 1, end + 1), count, 0)
    (:insert, [word, count, letters]) =>
      insert(target, frame(target, word, 1, end + 1), count, held(letters))
    (:append, [count]) => insert(target, end + 1, count, 0)
    (:append, [count, letters]) => insert(target, end + 1, count, held(letters))
    (:delete, [range]) => {
      (first, last) = frames(target, range)
      :splice(Splice { start: first - 1, count: last - first + 1, inputs: [] })
    }
    (:undo, []) => :undo
    (:branch, [word]) => :branch(name(word))
    (:switch, [word]) => :switch(name(word))
    (:drop, [word]) => :drop(name(word))
    (:restore, [word]) => :restore(name(word))
    (:branches, []) => :look(:branches)
    (:splits, []) => :look(:splits)
    (:compare, [word]) => :look(:comparison(known_name(target, word)))
    (:graft, [number, word]) => graft_level(target, number, word)
    (:snapshots, []) => :look(:snapshots)
    (:help, []) => :look(:help)
    else => refuse("usage: {command.name} {command.operands}".trim_end())
  }
}

// In each frame of the range, keeps the buttons that are in `keep`, and presses `added`.
fn change(target: Editor, range: Str, added: Buttons, keep: u8) -> Action {
  spec was = target.movie.frames()
  claim if named_range(target, range) is some((first, last)) {
    succeeds
      and makes(
        target,
        result,
        was[..first - 1]
          + was[first - 1..last].map(before => Buttons((before & keep) | added))
          + was[last..],
      )
  } else {
    fails
  }

  (first, last) = frames(target, range)
  var written = target.movie.inputs().between(first - 1, last)
  for edit pressed in written { pressed = (pressed & keep) | added }
  :splice(Splice { start: first - 1, count: written.size, inputs: written })
}

fn insert(target: Editor, before: Size, count_word: Str, pressed: Buttons) -> Action {
  proved require 1 <= before <= target.last_frame() + 1
  claim if with_more(target.movie.frames(), before, count_word, pressed) is some(wanted) {
    succeeds and makes(target, result, wanted)
  } else {
    fails
  }

  count = count_word.parse_size_clamped() else refuse("{count_word} isn't a number of frames")
  if count == 0 { refuse("add at least one frame") }
  if count > max_added {
    refuse("add at most {max_added.with_commas()} frames at a time")
  }

  if count > max_frames - target.last_frame() { refuse("{movie.Refusal.too_long}") }
  :splice(Splice { start: before - 1, count: 0, inputs: List.filled(count, pressed) })
}

fn graft_level(target: Editor, number: Str, word: Str) -> Action {
  claim if succeeds { means(target, ["graft", number, word], result) }

  level = level_number(number) else refuse("the levels are 1 to {door.last_level}")
  other = known_name(target, word)
  :graft(Graft.of(target.movie, level, other) catch refusal { refuse("{refusal}") })
}

pub fn help() -> Text {
  var text = ""
  for command in Command.all {
    text.add("{"{command.name} {command.operands}".pad_end(30)}{command.purpose}\n")
  }

  text.add("A FRAME is a number, here, end or door1 to door3. FRAMES is one, or FIRST..LAST.\n")
  text + "BUTTONS is letters from {buttons.letters}, or - for none. A jumps, and B runs.\n"
}

fn frame(target: Editor, word: Str, lowest: Size, highest: Size) -> Size {
  claim if named_frame(target, word) is some(named) and lowest <= named <= highest {
    succeeds and result == named
  } else {
    fails
  }

  number = match word {
    "here" => target.cursor
    "end" => target.last_frame()
    "door1" => door_frame(target, 1)
    "door2" => door_frame(target, 2)
    "door3" => door_frame(target, 3)
    else => word.parse_digits(10) else refuse("{word} isn't a frame")
  }

  if number < lowest {
    refuse("frame 0 is power-on, and the inputs start at frame 1")
  }

  if number > highest {
    refuse("frame {number} is past the end, which is {target.last_frame()}")
  }

  number
}

fn level_number(word: Str) -> door.Level? { door.Level.of(try word.parse_digits(10)) }

fn door_frame(target: Editor, level: Int) -> Size {
  target.door(level) else refuse("{movie.Refusal.unfinished(target.movie.current, level)}")
}

// The first and the last, which both have inputs.
fn frames(target: Editor, range: Str) -> (Size, Size) {
  claim if named_range(target, range) is some(named) {
    succeeds and result.0 == named.0 and result.1 == named.1
  } else {
    fails
  }

  (from, to) = range.cut_text("..")
  if from.is_empty() or to == "" { refuse("write both ends of {range}") }
  first = frame(target, from, 1, target.last_frame())
  last = if to is some(word) { frame(target, word, 1, target.last_frame()) } else { first }
  if last < first { refuse("{range} runs backward") }
  (first, last)
}

fn held(word: Str) -> Buttons {
  buttons.parse(word) else refuse("{word} isn't buttons: use letters from {buttons.letters}, or -")
}

fn name(word: Str) -> Name {
  Name.of(word) else refuse("a branch's name is one printable word")
}

fn known_name(target: Editor, word: Str) -> Name {
  known = name(word)
  if not target.movie.branches.has(known) { refuse("{movie.Refusal.no_such_branch(known)}") }
  known
}

fn refuse(reason: Str) -> never { fail Refused { reason } }
