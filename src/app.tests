import ./movie { Movie }
import ./plain { fresh_run }
import ./samples { editor_with, running }

fn at_end_of(take opened: Editor) -> App {
  var made = App.new(opened)
  made.run("goto end")
  made
}

fn App.type(edit self, letters: Str) {
  for letter in letters.chars { expect @press(:char(letter)) }
}

fn App.written(self) -> Text {
  @editor.movie.inputs().list().map(held => buttons.name(held)).join(" ")
}

test "a run opens after its first level has loaded" {
  expect App.new(running(60)).editor.cursor == 23
  expect App.new(running(5)).editor.cursor == 5
}

test "the help fits on the screen" {
  expect (key_help.lines() + commands.help().lines()).all(line => line.size <= 80)
  expect key_help.lines().size <= page_rows and commands.help().lines().size <= page_rows
}

test "the notice of a merge that replaced some branches fits, whatever they're called" (
  current: Name,
  first: Name,
  others: List<Name>,
) {
  notice = merge_notice(Name(current.repeat(each(1, 40))), [first] + others)
  expect tui.display_width(notice) <= 80 and notice.ends_with(", undo brings your version back.")
}

test "keys toggle buttons, and add and delete frames" {
  var state = at_end_of(running(2))
  state.type("ba")
  expect state.press(:enter) and state.written() == "RB RA RA"
  state.type("i")
  expect state.written() == "RB RA - RA"
  expect state.press(:home) and state.press(:down)
  state.type("x")
  expect state.written() == "RA - RA"
  state.type("zz")
  expect state.written() == "RB RA RA" and not state.press(:char('q'))
}

test "a pinned frame shows at once what an earlier edit does to it" {
  var state = at_end_of(running(60))
  state.type("p")
  unedited = state.viewport.console
  expect state.press(:page_up) and state.viewport.console == unedited
  state.type("a")
  expect state.editor.cursor == 40 and state.viewport.console != unedited
  expect state.viewport.console == fresh_run(state.editor.movie.inputs().list())[60]
  state.type("p")
  expect state.viewport.console.frame() == 40
}

test "Tab goes round the branches, and playing stops at the end" {
  var state = at_end_of(running(3))
  state.run("branch b")
  expect state.press(:tab) and state.editor.movie.current == "main"
  expect state.press(:tab) and state.editor.movie.current == "b"
  expect state.press(:up) and state.press(:char(' ')) and state.is_playing
  state.move_by(1)
  expect not state.is_playing
}

test "] and [ go to the nearest door after or before the cursor, or say that there's none" {
  length = each(0, 441, 1000, 1584)
  var state = App.new(editor_with(plain.winning_inputs()[..length]))
  if each(false, true) { state.type("p") }
  doors = [441, 1108, 1553].filter(frame => frame <= length)
  for from in [0, 1, 440, 441, 442, 1000, 1108, 1552, 1553, 1554].filter(frame => frame <= length) {
    for (key, side, wanted) in [
      ("]", "after", doors.filter(frame => frame > from).min()),
      ("[", "before", doors.filter(frame => frame < from).max()),
    ] {
      state.run("goto {from}")
      state.type(key)
      expect state.editor.cursor == (wanted else from)
      expect state.viewport.console.frame() == (state.pin else state.editor.cursor)
      expect state.message == if wanted is none { "There's no door {side} this frame." } else { "" }
    }
  }
}

test "a key that turns a page of output does nothing else" {
  var state = at_end_of(running(30))
  state.run("list 1..end")
  state.type("x")
  expect state.unread.size == 30 - page_rows
  state.type("q")
  expect state.unread.is_empty() and state.editor.last_frame() == 30
}

const keys: List<Key> = [Key.up, :down, :page_up, :page_down, :home, :end, :enter, :tab]
  + "rabixzp ?[]".char_list().map(letter => Key.char(letter))

test "after any keys, the viewport is that of a fresh run" (picks: List<u8>) {
  var state = App.new(Editor.new(Movie.new(), 4000))
  state.run("branch b")
  state.run("append 50 RB")
  for pick in picks {
    expect state.press(keys[pick % keys.size])
    fresh = fresh_run(state.editor.movie.inputs().list())
    expect state.viewport.console == fresh[min(state.pin else state.editor.cursor, fresh.size - 1)]
    listed = fresh[state.viewport.first_listed..].first_items(roll_rows)
    expect state.viewport.lag_marks == listed.map(console => console.ignored_input())
    expect 0 <= state.editor.cursor - state.viewport.first_listed < listed.size
  }
}
