// Describes frames, branches and snapshots in plain text.
import crc
import ./buttons { Buttons }
import ./comparison { Comparison, Time }
import ./editor { Editor }
import ./game
import ./machine { Machine }
import ./movie { Name }
import ./picture
import ./printout { Printout }
import ./sound
import ./split

// How many columns the screen has, which printed lines keep to as well where they can.
pub const line_width = 80

// A frame in full: its buttons, picture, sound and the game's variables.
pub fn add_frame(edit out: Printout, edit from: Editor, number: Size) {
  console = from.machine_at(number)
  out.text.add("{from.movie.current}: ")
  add_title(edit out.text, from, console)
  out.text.push('\n')
  out.add_picture(picture.Scene.of(console.state))
  add_whereabouts(edit out.text, console)
  out.text.push('\n')
  add_progress(edit out.text, console)
  out.text.push('\n')
  sound.add_description(edit out.text, console.state)
  out.text.add("\nstate checksum {crc.crc32(0, console.state).hex(8)}\n")
}

// What follows the branch's name.
pub fn add_title(edit text: Text, from: Editor, console: Machine) {
  number = console.frame()
  held = if number == 0 { "power-on" } else { buttons.columns(from.movie.inputs().at(number - 1)) }
  mark = if console.ignored_input() { " (ignored)" } else { "" }
  text.add("frame {number} of {from.last_frame()}, {held}{mark}")
}

pub fn add_whereabouts(edit text: Text, console: Machine) {
  watch = game.watch(console.state)
  text.add("level {watch.level}  x {watch.x}  y {watch.y}  speed {watch.speed_x},{watch.speed_y}")
}

pub fn add_progress(edit text: Text, console: Machine) {
  watch = game.watch(console.state)
  text.add("coins {watch.coins}  deaths {watch.deaths}  lag {console.lag_count()}")
  if watch.finish_frame is some(number) { text.add("  won on frame {number}") }
}

// A line for each frame, with the cursor and the frames that ignored input marked.
pub fn add_listing(edit text: Text, edit from: Editor, first: Size, last: Size) {
  width = digits(last)
  marks = from.lag_marks(first, last)
  for offset, held in from.movie.inputs().between(first - 1, last) {
    number = first + offset
    text.add(if number == from.cursor { "> " } else { "  " })
    for _ in digits(number)..width { text.push(' ') }
    text.add("{number} {buttons.columns(held)}")
    if marks[offset] { text.add(" ignored") }
    text.push('\n')
  }
}

fn digits(number: Size) -> Int { max(number, 1).ilog10() + 1 }

// The frames that ignored input, as ranges. In a crowd that's every other frame, so there are
// several on each line.
pub fn add_lag(edit text: Text, edit from: Editor, first: Size, last: Size) {
  ranges = from.find_lag(first, last).ranges
  count = ranges.sum(range => range.last - range.first + 1)
  text.add("{count.with_noun("frame", "frames")} ignored input\n")
  for line in ranges.chunks(line_width / "{last}..{last} ".size) {
    for index, range in line {
      text.add_int(range.first)
      if range.last > range.first { text.add("..{range.last}") }
      text.push(if index + 1 < line.size { ' ' } else { '\n' })
    }
  }
}

pub fn branches(from: Editor) -> Text {
  var text = ""
  for name, inputs in from.movie.branches {
    marker = if name == from.movie.current { ">" } else { " " }
    text.add("{marker} {name}, {inputs.size.with_noun("frame", "frames")}\n")
  }

  text
}

// A line for each level that has frames.
pub fn splits(from: Editor) -> Text {
  var text = ""
  for index, level in split.all(from.movie.inputs()) {
    frames = (level.last - level.first + 1).with_noun("frame", "frames")
    text.add("level {index + 1}: {level.first}..{level.last}, {frames}")
    text.add(", {level.ignored.with_commas()} ignored")
    if level.first_death is some(number) { text.add(", first death on {number}") }
    text.add(if level.is_finished { "\n" } else { ", unfinished\n" })
  }

  text
}

// Where the inputs first differ, and a line for each level that either branch finishes.
pub fn comparison(from: Editor, other: Name) -> Text {
  compared = Comparison.of(from.movie.inputs(), from.movie.branches[other])
  var text = if compared.first_difference is some(number) {
    "inputs first differ on frame {number}\n"
  } else {
    "same inputs\n"
  }

  for index in 0..max(compared.ours.size, compared.theirs.size) {
    (ours, theirs) = (compared.ours.get(index), compared.theirs.get(index))
    text.add("level {index + 1}: {frames_taken(ours)} against {frames_taken(theirs)}")
    if ours is some(left) and theirs is some(right) {
      text.add(" ({signed(left.frames - right.frames)}, total {signed(left.door - right.door)})")
    }

    text.push('\n')
  }

  text
}

fn frames_taken(time: Time?) -> Text { time?.frames.with_commas() else "unfinished" }

fn signed(difference: Int) -> Text {
  "{if difference > 0 { "+" } else { "" }}{difference.with_commas()}"
}

// How the allowance is used, and how the snapshots thin out with distance from the cursor.
pub fn snapshots(edit from: Editor) -> Text {
  distances = from.snapshot_frames().map(number => (number - from.cursor).abs())
  var text = "{memory_use(from)}\n"
  var near = 0, far = 100
  while distances.any(distance => distance >= near) {
    count = distances.count(distance => near <= distance < far)
    text.add("{count.with_commas().pad_start(7)} within {near.with_commas()}")
    text.add(" to {(far - 1).with_commas()} frames of the cursor\n")
    (near, far) = (far, far * 10)
  }

  text + "{from.timeline.frames_played.with_noun("frame", "frames")} played so far\n"
}

pub fn memory_use(from: Editor) -> Text {
  chain = from.timeline.chain
  bytes = "{chain.used().with_commas()} of {chain.allowance().with_commas()} bytes"
  "{chain.count().with_noun("snapshot", "snapshots")} in {bytes}"
}
