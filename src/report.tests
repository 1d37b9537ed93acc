import ./movie_file
import ./plain
import ./samples { running }

fn printed(add: fn(edit Text)) -> Text {
  var text = ""
  add(edit text)
  text
}

fn frame(edit from: Editor, number: Size) -> Text {
  var out = Printout.new()
  add_frame(edit out, edit from, number)
  out.whole()
}

fn listing(edit from: Editor, first: Size, last: Size) -> Text {
  printed((edit text) => add_listing(edit text, edit from, first, last))
}

fn lag(edit from: Editor, first: Size, last: Size) -> Text {
  printed((edit text) => add_lag(edit text, edit from, first, last))
}

const frame_40: Str = embed "../test/frame-40.txt"

test "a frame is shown with its buttons, picture, variables and sound" {
  var from = running(60)
  expect frame(edit from, 40) == frame_40
  expect frame(edit from, 22).starts_with("main: frame 22 of 60, .R...B (ignored)\n")
  expect frame(edit from, 0).starts_with("main: frame 0 of 60, power-on\n")
}

// The hero meets the first enemy on frame 71, and the level takes 22 frames to load again.
test "frames that ignored input are marked" {
  var from = running(100)
  from.move_to(23)
  expect listing(edit from, 22, 24) == "  22 .R...B ignored\n> 23 .R...B\n  24 .R...B\n"
  expect lag(edit from, 22, 100) == "23 frames ignored input\n22 72..93\n"
  expect lag(edit from, 30, 40) == "0 frames ignored input\n"
}

test "a long list of lag fits the screen's width" {
  var from = running(3000)
  expect lag(edit from, 1, 3000).lines().all(line => line.size <= 80)
}

test "branches and snapshots are listed" {
  var from = running(150)
  from.branch("other")
  expect branches(from) == "  main, 150 frames\n> other, 150 frames\n"
  _ = from.machine_at(150)
  lines = snapshots(edit from).lines().map(line => Text(line))
  expect lines[0].starts_with("150 snapshots in ") and lines[0].ends_with(" of 1,048,576 bytes")
  expect lines[1..] == [
    "    100 within 0 to 99 frames of the cursor",
    "     50 within 100 to 999 frames of the cursor",
    "150 frames played so far",
  ]
}

test "`lag` and `list` name just the frames that a fresh run ignores, even in a crowd" {
  won = movie_file.decode(plain.winning_run)
  fresh = plain.fresh_run(won.inputs().list())
  var from = Editor.new(won, 8 << 10, plain.with_slots(each(1, 64)))
  for (first, last) in [(1, 1553), (10, 1200), (700, 1500)] {
    ignored =
      fresh[first..last + 1].filter(shown => shown.ignored_input()).map(shown => shown.frame())
    report = lag(edit from, first, last)
    (summary, ranges) = report.cut('\n')
    expect summary == "{ignored.size} frames ignored input"
    expect (ranges else "").words().list().flat_map(frames_named) == ignored

    lines = listing(edit from, first, last)
    marked = lines.lines().filter(line => line.ends_with(" ignored"))
    expect marked.flat_map(line => frames_named(line.trim().cut(' ').0)) == ignored
  }
}

fn frames_named(range: Str) -> List<Size> {
  (from, to) = range.cut_text("..")
  (some(first), some(last)) = (from.to_int(), (to else from).to_int()) else panic("it's a range")
  List.filled_by(last - first + 1, offset => Size(first + offset))
}
