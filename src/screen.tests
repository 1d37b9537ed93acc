import random
import ./commands
import ./editor { Editor }
import ./movie { Movie }
import ./samples

// A full-screen editor on a screen of 80 by 24, without a file.
pub data Desk { state: App, session: ui.Session }

pub fn Desk.showing(take state: App) -> Desk { Desk { state, session: ui.Session.new((80, 24)) } }

fn Desk.new() -> Desk { Desk.showing(App.new(Editor.new(Movie.new(), 1 << 16))) }

// Types the keys, and returns the screen's rows.
pub fn Desk.type(edit self, keys: Str) -> List<Text> {
  @session.send_keys(keys)
  drawn = @session.render((edit provider) => with ui.View = edit provider {
    show(edit @state, has_color: false)
  })

  drawn.text().lines().map(line => Text(line.trim_end()))
}

test "the screen has the buttons, the lag marks and the picture" {
  var desk = Desk()
  rows = desk.type(":append 40 RB\r")
  expect rows[0] == "  frame LRUDAB  main: frame 40 of 40, .R...B"
  expect rows[2] == "     22 .R...B*" and rows[3].starts_with("     23 .R...B ")
  expect rows[15].starts_with("     35 .R...B                     @@@ ")
  expect rows[21] == "level 1  x 321  y 512  speed 14,0  coins 0  deaths 0  lag 22"
  expect desk.type("a")[20].starts_with("     40 .R..AB ")
}

fn Desk.with_winning_run() -> Desk { Desk.showing(App.new(samples.winning())) }

test "the winning frame is shown whole while the hero runs on" {
  var desk = Desk.with_winning_run()
  expect desk.type(":append 100 RB\r")[21].ends_with("won on frame 1553")
}

test "the brackets go from door to door" {
  var desk = Desk.with_winning_run()
  expect desk.type("]]")[0].ends_with("main: frame 1108 of 1584, .RU..B")
  expect desk.type("[")[0].ends_with("main: frame 441 of 1584, .RU..B")
  expect desk.type("[")[23] == "There's no door before this frame."
}

test "a line of splits that's too wide goes on to the next row" {
  var desk = Desk.with_winning_run()
  expect desk.type(":insert 416 4\r:splits\r")[1].ends_with("first death on 710, unfinished")
  rows = desk.type("q:append 100000 RB\r:splits\r")
  expect rows[0] == "level 1: 1..443, 443 frames, 22 ignored"
  expect rows[1].ends_with("ignored, first death on 710,") and rows[2] == "  unfinished"
}

// Whether it's all there, or else ends in an ellipsis where it was cut.
fn is_shown_as(whole: Str, seen: Str) -> Bool {
  seen == whole or (seen.strip_suffix("…") is some(start) and whole.starts_with(start))
}

test "80 columns have what `show` prints, whatever the name, the length and the frame" (seed: u64) {
  set_time_limit(120s)
  var desk = Desk.with_winning_run(), rng = random.new(seed)
  name = "x".repeat(1 + rng.below(90))
  frame = if rng.below(2) == 0 { rng.below(1553) } else { 1553 + rng.below(300) }
  pin = ["", "p"][rng.below(2)]
  _ = commands.run(edit desk.state.editor, "append {[300, 10_000_000][rng.below(2)]} RB")
  desk.state.editor.branch(movie.Name(name))
  rows = desk.type(":goto {frame}\r{pin}")

  printed = commands.run(edit desk.state.editor, "show").output
  lines = printed.lines()
  (title, drawn) = (lines[0], lines[2..22])
  (place, progress, notes) = (lines[23], lines[24], lines[25])
  (seen_name, seen_title) = rows[0].trim_start().trim_prefix("frame LRUDAB  ").cut(':')
  expect is_shown_as(name, seen_name)
  expect seen_title == title[name.size + 1..] + if pin == "p" { " [pinned]" } else { "" }
  for index, line in drawn {
    expect rows[1 + index].pad_end(80).ends_with(line.trim_chars("|"))
  }

  expect rows[21] == if progress.contains("won") { Text(progress) } else { "{place}  {progress}" }
  expect rows[22].contains(notes) and rows[22].ends_with("K")

  listed = commands.run(edit desk.state.editor, "branches").output.lines()[1]
  expect is_shown_as(listed, desk.type(":branches\r")[1])
}

test roll_number {
  0          => "      0"
  9_999_999  => "9999999"
  10_001_584 => "…001584"
}

test "the prompt takes letters as text, shows a refusal, and can be closed" {
  var desk = Desk()
  expect desk.type(":quux")[23] == ":quux" and not desk.session.has_quit()
  expect desk.type("\r")[23] == "there's no command quux: try help"
  _ = desk.type(":append 5\x1b")
  expect desk.type("")[23] == short_help and desk.state.editor.last_frame() == 0
  expect desk.type(":branches\r")[0] == "> main, 0 frames"
  _ = desk.type("qq")
  expect desk.session.has_quit()
}

test "a drop says how to bring the branch back, unless it's refused" {
  var desk = Desk()
  expect desk.type(":branch b\r:drop b\r")[23] == "switch to another branch before you drop b"
  expect desk.type(": drop  main\r")[23] == "Dropped. To bring it back, type  :restore main"
  expect desk.type(":restore main\r")[23] == short_help
  expect desk.type("\t")[0].contains("main: frame 0")
}

test "playing shows a frame every sixtieth of a second" {
  var desk = Desk()
  _ = desk.type(":append 9\r:goto 0\r ")
  for frame in 1..=12 {
    desk.session.advance(frame_time)
    expect desk.type("")[0].contains("frame {min(frame, 9)} of 9")
  }
}

test "a terminal that's too small just cuts things off" {
  var desk = Desk()
  desk.session.resize((each(1, 20), each(1, 5)))
  _ = desk.type(":append 40 RB\ra?x")
  expect desk.state.editor.last_frame() == 40
}
