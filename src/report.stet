// Describes frames, branches and snapshots in plain text.
import crc
import ./buttons { Buttons }
import ./editor { Editor }
import ./game
import ./machine { Machine }
import ./picture
import ./sound

const line_width = 80

// A frame in full: its buttons, picture, sound and the game's variables.
pub fn frame(edit from: Editor, number: Size) -> Text {
  console = from.machine_at(number)
  drawn = picture.draw(console.state)
  border = "+{"-".repeat(picture.width)}+\n"
  var text = "{title(from, console)}\n{border}"
  for row in 0..picture.height / 2 { text.add("|{drawn.text_row(row)}|\n") }
  text.add("{border}{hero(console)}\n{progress(console)}\n{sound.describe(console.state)}\n")
  text.add("state checksum {crc.crc32(0, console.state).hex(8)}\n")
  text
}

pub fn title(from: Editor, console: Machine) -> Text {
  number = console.frame()
  held = if number == 0 { "power-on" } else { buttons.columns(from.movie.inputs()[number - 1]) }
  mark = if console.ignored_input() { " (ignored)" } else { "" }
  "{from.movie.current}: frame {number} of {from.last_frame()}, {held}{mark}"
}

pub fn hero(console: Machine) -> Text {
  watch = game.watch(console.state)
  "level {watch.level}  x {watch.x}  y {watch.y}  speed {watch.speed_x},{watch.speed_y}"
}

pub fn progress(console: Machine) -> Text {
  watch = game.watch(console.state)
  ending = if watch.finish_frame is some(number) { "  won on frame {number}" } else { "" }
  "coins {watch.coins}  deaths {watch.deaths}  lag {console.lag_count()}{ending}"
}

// A line for each frame, with the cursor and the frames that ignored input marked.
pub fn listing(edit from: Editor, first: Size, last: Size) -> Text {
  var text = ""
  width = "{last}".size
  for offset, is_ignored in from.lag_marks(first, last) {
    number = first + offset
    text.add(if number == from.cursor { "> " } else { "  " })
    text.add("{"{number}".pad_start(width)} {buttons.columns(from.movie.inputs()[number - 1])}")
    text.add(if is_ignored { " ignored\n" } else { "\n" })
  }

  text
}

// The frames that ignored input, as ranges. In a crowd that's every other frame, so there are
// several on each line.
pub fn lag(edit from: Editor, first: Size, last: Size) -> Text {
  marks = from.lag_marks(first, last)
  var ranges = List<Text>(), start = first
  for stretch in marks.chunks_by(is_ignored => is_ignored) {
    end = start + stretch.size - 1
    if stretch[0] {
      ranges.push(if start == end { "{start}" } else { "{start}..{end}" })
    }

    start = end + 1
  }

  var text = "{marks.count(is_ignored => is_ignored).with_noun("frame", "frames")} ignored input\n"
  ranges_per_line = line_width / "{last}..{last} ".size
  for line in ranges.chunks(ranges_per_line) { text.add("{line.join(" ")}\n") }
  text
}

pub fn branches(from: Editor) -> Text {
  var text = ""
  for name, inputs in from.movie.branches {
    marker = if name == from.movie.current { ">" } else { " " }
    text.add("{marker} {name}, {inputs.size.with_noun("frame", "frames")}\n")
  }

  text
}

// How the allowance is used, and how the snapshots thin out with distance from the cursor.
pub fn snapshots(edit from: Editor) -> Text {
  distances = from.snapshot_frames().map(number => (number - from.cursor).abs())
  var text = "{memory_use(from)}\n"
  var near = 0, far = 100
  while distances.any(distance => distance >= near) {
    count = distances.count(distance => near <= distance < far)
    text.add("{count.with_commas().pad_start(7)} within {near.with_commas()}")
    text.add(" to {(far - 1).with_commas()} frames of the cursor\n")
    (near, far) = (far, far * 10)
  }

  text + "{from.timeline.frames_played.with_noun("frame", "frames")} played so far\n"
}

pub fn memory_use(from: Editor) -> Text {
  chain = from.timeline.chain
  bytes = "{chain.used().with_commas()} of {chain.allowance().with_commas()} bytes"
  "{chain.count().with_noun("snapshot", "snapshots")} in {bytes}"
}
