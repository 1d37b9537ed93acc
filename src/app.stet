// The state of the full-screen editor, and what a key does to it. Most keys stand for a command.
import extra/tui { Key }
import ./buttons
import ./commands
import ./door
import ./editor { Editor, Merged }
import ./machine { Machine }
import ./movie { Name }
import ./report
import ./search

// How many frames are listed beside the picture.
pub const roll_rows = 20

// How many lines of a command's output are shown at a time.
pub const page_rows = 23

pub data App {
  editor: Editor,
  viewport: Viewport,
  pin: Size? = none,  // A frame that stays in the picture while earlier ones are edited.
  is_playing: Bool = false,
  prompt: Text? = none,  // The command that's being typed.
  message: Text = "",
  save_warning: Text? = none,  // It covers the message, which is still there once a retry works.
  unread: List<Text> = [],     // Lines of output that cover the screen until a key is pressed.
}

// What the screen shows, which is worked out once after each change.
pub data Viewport { console: Machine, first_listed: Size, lag_marks: List<Bool> }

// Starts on the first frame that reads the pad, since those before it have nothing to see or edit.
pub fn App.new(take opened: Editor) -> App {
  for frame in 1..=opened.last_frame() {
    opened.move_to(frame)
    if not opened.machine_at(frame).ignored_input() { break }
  }

  viewport = viewport_of(edit opened, none)
  message = if opened.last_frame() == 0 { "The run is empty. Try  :append 300 R" } else { "" }
  App { editor: opened, viewport, message }
}

fn viewport_of(edit from: Editor, pin: Size?) -> Viewport {
  last = min(max(from.cursor + roll_rows / 2, roll_rows - 1), from.last_frame())
  first_listed = max(last - roll_rows + 1, 0)
  lag_marks = from.lag_marks(first_listed, last)
  console =
    from.machine_at(if pin is some(frame) { min(frame, from.last_frame()) } else { from.cursor })
  Viewport { console, first_listed, lag_marks }
}

pub fn App.run(edit self, line: Str) {
  done = commands.run(edit @editor, line) catch e {
    @say(e.reason)
    return
  }

  @unread = done.output.lines().map(printed => Text(printed))
  match done.action {
    :drop(name) => @say("Dropped. To bring it back, type  :restore {name}")
    :look(:splits) => @unread = @unread.flat_map(printed => broken(printed))
    else => {}
  }

  @viewport = viewport_of(edit @editor, @pin)
}

// Breaks a line of splits after a comma, if the screen would cut off its end. Two rows hold any.
fn broken(line: Str) -> List<Text> {
  if line.size <= report.line_width { return [line] }
  end = line[..report.line_width].bytes.find_last_bytes(", ") else panic("it has several parts")
  [line[..end + 1], " {line[end + 1..]}"]
}

// There's nothing to show if it changed nothing here, as when the other editor had only switched.
pub fn App.show_merge(edit self, merged: Merged) {
  if @editor.movie == merged.before { return }
  @viewport = viewport_of(edit @editor, @pin)
  @say(merge_notice(@editor.movie.current, merged.replaced))
}

// It names the branches that were replaced, since an undo in any other would take back an edit.
fn merge_notice(current: Name, replaced: [Name]) -> Text {
  if replaced.is_empty() {
    return "Merged with changes from elsewhere. You're on the branch {current}."
  }

  start = "Merged. You're on {tui.truncate(current, 12)}. In "
  end = ", undo brings your version back."
  start
    + tui.truncate(replaced.join(", "), report.line_width - tui.display_width(start + end))
    + end
}

// If saves are failing, the next retry brings the warning back.
fn App.say(edit self, message: Str) {
  @message = message
  @save_warning = none
}

// Moves the cursor, as far as the run goes.
pub fn App.move_by(edit self, frames: Int) {
  @editor.move_to((@editor.cursor + frames).clamp(0, @editor.last_frame()))
  @viewport = viewport_of(edit @editor, @pin)
  if @editor.cursor == @editor.last_frame() { @is_playing = false }
}

const key_help = """
  Up, Down             go back or forward by a frame
  Page Up, Page Down   the same, by a screen
  Home, End            go to power-on, or to the last frame
  [ ]                  go to the previous or the next door
  Space                play or pause
  l r u d a b          press or release that button in this frame
  Enter                repeat this frame's buttons in a new frame after it
  i, Insert            insert an empty frame before this one
  x, Delete            delete this frame
  z                    undo
  p                    pin this frame, to watch what earlier edits do to it
  Tab                  go to the next branch
  :                    type a command, such as `branch NAME` or `help`
  q                    quit

  A jumps, B runs, Down dives, and Up opens a door.
  A * marks a frame that ignored input. Edits are saved as you make them.
  """

// Returns false if the key is the one that quits.
pub fn App.press(edit self, key: Key) -> Bool {
  @say("")
  if not @unread.is_empty() {
    skipped = if key is :escape | :char('q') { @unread.size } else { min(page_rows, @unread.size) }
    @unread.remove_range(0, skipped)
    return true
  }

  was_playing = replace(edit @is_playing, false)
  match key {
    :up => @move_by(-1)
    :down => @move_by(1)
    :page_up => @move_by(-roll_rows)
    :page_down => @move_by(roll_rows)
    :home => @run("goto 0")
    :end => @run("goto end")
    :char('[') => @go_to_door(@previous_door(), "before")
    :char(']') => @go_to_door(@next_door(), "after")
    :char(' ') => @is_playing = not was_playing
    :enter => @run("insert {@editor.cursor + 1} 1 {buttons.name(@held())}")
    :insert | :char('i') => @run("insert {max(@editor.cursor, 1)} 1")
    :delete | :char('x') => @run("delete here")
    :char('z') => @run("undo")
    :char('p') => @toggle_pin()
    :tab => @run("switch {@next_branch()}")
    :char(':') => @prompt = ""
    :char('?') => @unread = key_help.lines().map(line => Text(line))
    :char('q') => return false
    :char(letter) if letter is not '-' and buttons.parse("{letter}") is some(button) =>
      @run("set here {buttons.name(buttons.Buttons(@held() ^ button))}")
    else => {}
  }

  true
}

// The buttons at the cursor. Nothing is held at power-on.
fn App.held(self) -> buttons.Buttons {
  if @editor.cursor == 0 { 0 } else { @editor.movie.inputs().at(@editor.cursor - 1) }
}

fn App.go_to_door(edit self, frame: Size?, side: Str) {
  number = frame else return @say("There's no door {side} this frame.")
  @run("goto {number}")
}

// The cursor may be on a door, which is already in the next level.
fn App.previous_door(edit self) -> Size? {
  level = search.level_of(@editor.machine_at(try Size.of(@editor.cursor - 1)))
  if level > 1 { @editor.door(level - 1) } else { none }
}

fn App.next_door(edit self) -> Size? {
  level = search.level_of(@editor.machine_at(@editor.cursor))
  if level <= door.last_level { @editor.door(level) } else { none }
}

fn App.toggle_pin(edit self) {
  @pin = if @pin is none { @editor.cursor } else { none }
  @viewport = viewport_of(edit @editor, @pin)
}

fn App.next_branch(self) -> Text {
  names = @editor.movie.branches.keys()
  at = names.find(@editor.movie.current) else panic("the current branch exists")
  names[(at + 1) % names.size]
}
