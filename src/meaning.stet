// What the commands mean, in terms of a plain list of frames. Only claims use this.
part of commands

// The current branch's inputs after this command. It's none unless that's an edit that can be made.
pub spec fn edited(target: Editor, words: [Str]) -> List<Buttons>? {
  was = target.movie.frames()
  match (try Command.from_name(try words.first()), words[1..]) {
    (:set, [range, word]) =>
      with_buttons(was, try named_range(target, range), :set, try buttons.spelled(word))
    (:press, [range, word]) =>
      with_buttons(was, try named_range(target, range), :press, try buttons.spelled(word))
    (:release, [range, word]) =>
      with_buttons(was, try named_range(target, range), :release, try buttons.spelled(word))
    (:insert, [place, count]) => with_more(was, try named_frame(target, place), count, 0)
    (:insert, [place, count, word]) =>
      with_more(was, try named_frame(target, place), count, try buttons.spelled(word))
    (:append, [count]) => with_more(was, was.size + 1, count, 0)
    (:append, [count, word]) => with_more(was, was.size + 1, count, try buttons.spelled(word))
    (:delete, [range]) => {
      (first, last) = try named_range(target, range)
      was[..first - 1] + was[last..]
    }
    else => none
  }
}

spec fn named_frame(target: Editor, word: Str) -> Int? {
  opaque

  claim if word.is_empty() { result is none }

  match word {
    "here" => target.cursor
    "end" => target.movie.frames().size
    "door1" => try target.door(1)
    "door2" => try target.door(2)
    "door3" => try target.door(3)
    else => word.parse_digits(10)
  }
}

spec fn named_range(target: Editor, word: Str) -> (Int, Int)? {
  claim if result is some((first, last)) { 1 <= first <= last <= target.movie.frames().size }

  (from, to) = word.cut_text("..")
  (first, last) = (try named_frame(target, from), try named_frame(target, to else from))
  if 1 <= first <= last <= target.movie.frames().size { (first, last) } else { none }
}

spec fn with_buttons(
  was: [Buttons],
  range: (Int, Int),
  command: Command,
  named: Buttons,
) -> List<Buttons> {
  require 1 <= range.0 <= range.1 <= was.size

  (first, last) = range
  was[..first - 1]
    + was[first - 1..last].map(before => changed(before, command, named))
    + was[last..]
}

spec fn changed(before: Buttons, command: Command, named: Buttons) -> Buttons {
  match command {
    :press => before | named
    :release => before & ~named
    else => named
  }
}

// The first of the new frames gets the number `first`.
spec fn with_more(was: [Buttons], first: Int, count_word: Str, named: Buttons) -> List<Buttons>? {
  count = try count_word.parse_digits(10)
  if count > 10_000_000 { return none }
  if not (1 <= first <= was.size + 1 and 1 <= count <= max_frames - was.size) { return none }
  was[..first - 1] + repeated(count, named) + was[first - 1..]
}

// What has to be so after `undo`, `branch`, `switch`, `drop`, `restore` or `graft` has worked.
pub spec fn has_done_as_typed(before: Editor, after: Editor, words: [Str]) -> Bool {
  (was, now) = (before.movie, after.movie)
  match words {
    ["undo"] => now.current == was.current and before.past(was.current).last() == now.frames()
    ["branch", word] => now.current == word and now.frames() == was.frames()
    ["switch", word] => now.current == word
    ["drop", word] => Name.of(word) is some(name)
      and not now.branches.has(name)
      and after.restorable(name) == before.versions(name)
    ["restore", word] => Name.of(word) is some(name)
      and now.branches.keys() == was.branches.keys() + [name]
      and after.versions(name) == before.restorable(name)
      and editor.keeps_others(before, after, name)
      and now.current == was.current
      and after.cursor == before.cursor
    ["graft", number, word] => now.current == was.current
      and editor.is_one_edit_after(before, after)
      and is_typed_graft(before, number, word, now.frames())
    else => true
  }
}

// Whether these are the inputs after a graft of the level and the branch that the words name.
spec fn is_typed_graft(target: Editor, number: Str, word: Str, after: [Buttons]) -> Bool {
  level = number.parse_digits(10) else return false
  other = Name.of(word) else return false
  theirs = target.movie.branches.get(other) else return false
  1 <= level <= 3
    and if is_exact() and counts_up() {
      graft.is_graft(target.movie.frames(), level, theirs.frames(), after)
    }
}

// Whether the action is a splice that can be made, and that leaves these inputs.
pub spec fn makes(target: Editor, parsed: Action, wanted: [Buttons]) -> Bool {
  was = target.movie.frames()
  parsed is :splice(splice) and splice.fits(was.size) and movie.spliced(was, splice) == wanted
}

// Whether the action is the one that these words ask for. It leaves out which view is looked at.
pub spec fn means(target: Editor, words: [Str], parsed: Action) -> Bool {
  if edited(target, words) is some(wanted) { return makes(target, parsed, wanted) }
  match parsed {
    :look(_) =>
      words is not (["undo"] | ["branch" | "switch" | "drop" | "restore", _] | ["graft", _, _])
    :show(number) => if words is ["show", word] {
      named_frame(target, word) == number
    } else {
      words is ["show"] and number == target.cursor
    }
    :goto(number) => words is ["goto", word] and named_frame(target, word) == number
    :splice(_) => false
    :graft(made) => words is ["graft", number, word]
      and made.splice.start + made.splice.count == target.last_frame()
      and is_typed_graft(target, number, word, movie.spliced(target.movie.frames(), made.splice))
    :undo => words is ["undo"]
    :branch(named) => words is ["branch", word] and word == named
    :switch(named) => words is ["switch", word] and word == named
    :drop(named) => words is ["drop", word] and word == named
    :restore(named) => words is ["restore", word] and word == named
  }
}
