// Draws the full-screen editor, which fits in `report.line_width` columns and 24 rows.
import extra/term_ui as ui
import extra/tui { Frame, Style }
import ./app { App }
import ./buttons
import ./game
import ./machine { Machine }
import ./picture
import ./report
import ./sound

const frame_time = 1s / 60

// The list of buttons takes what the picture leaves of the screen's width.
const roll_digits = 7
const left = report.line_width - picture.width

const short_help = "Up Down: move  lrudab: buttons  Space: play  p: pin  ?: all keys  q: quit"

pub fn show(edit state: App, has_color: Bool) {
  if state.prompt is none {
    ui.intercept_keys(event => {
      :key(key, :plain) = event else return false
      if not state.press(key) { ui.quit() }
      true
    })
  }

  if state.is_playing and ui.every("play", frame_time) { state.move_by(1) }

  ui.canvas((edit canvas) => {
    if state.unread.is_empty() {
      draw_editor(edit canvas, state, has_color)
    } else {
      for row, line in state.unread.first_items(app.page_rows) {
        canvas.put(0, row, tui.truncate(line, canvas.columns), Style {})
      }
    }
  })

  if state.prompt is none { status_line(state) } else { prompt_line(edit state) }
}

fn draw_editor(edit canvas: Frame, state: App, has_color: Bool) {
  console = state.viewport.console
  draw_roll(edit canvas, state)
  canvas.put(left, 0, title(state, canvas.columns - left), Style { bold: true })

  drawn = picture.draw(console.state)
  for row in 0..picture.height / 2 {
    if not has_color {
      canvas.put(left, row + 1, drawn.text_row(row), Style {})
      continue
    }

    for column in 0..picture.width {
      (upper, lower) = drawn.cell(column, row)
      canvas.put(left + column, row + 1, "▀", Style { color: ink(upper), background: ink(lower) })
    }
  }

  below = picture.height / 2 + 1
  canvas.put(0, below, tui.truncate(watch_line(console), canvas.columns), Style {})
  canvas.put(0, below + 1, sound.waveform(console.state, left - 1), Style { color: :cyan })
  canvas.put(left, below + 1, sound.describe(console.state), Style {})
  chain = state.editor.timeline.chain
  usage = "{chain.count()} snapshots, {chain.used().ceil_div(1024)}K"
  canvas.put(left + picture.width - usage.size, below + 1, usage, Style { dim: true })
}

// The branch's name gets the room that the rest leaves.
fn title(state: App, columns: Int) -> Text {
  var rest = ": "
  report.add_title(edit rest, state.editor, state.viewport.console)
  if state.pin is not none { rest.add(" [pinned]") }
  name = tui.truncate(state.editor.movie.current, max(columns - rest.size, 1))
  tui.truncate(name + rest, max(columns, 0))
}

// There isn't room for both the winning frame and the hero's whereabouts.
fn watch_line(console: Machine) -> Text {
  var line = ""
  if game.watch(console.state).finish_frame is none {
    report.add_whereabouts(edit line, console)
    line.add("  ")
  }

  report.add_progress(edit line, console)
  line
}

fn ink(color: picture.Color) -> tui.Color { :rgb(color.rgb.0, color.rgb.1, color.rgb.2) }

// Lists the buttons of the frames around the cursor.
fn draw_roll(edit canvas: Frame, state: App) {
  canvas.put(0, 0, "{"frame".pad_start(roll_digits)} {buttons.letters}", Style { bold: true })
  for offset, is_ignored in state.viewport.lag_marks {
    frame = state.viewport.first_listed + offset
    held = if frame == 0 {
      "on    "
    } else {
      buttons.columns(state.editor.movie.inputs().at(frame - 1))
    }

    line = "{roll_number(frame)} {held}{if is_ignored { "*" } else { " " }}"
    style = Style {
      color: if is_ignored { :red } else { :usual },
      reverse: frame == state.editor.cursor,
    }

    canvas.put(0, offset + 1, line, style)
  }
}

// A longer number has just its last digits. The title has a whole one.
fn roll_number(frame: Size) -> Text {
  digits = "{frame}"
  if digits.size > roll_digits {
    "…{digits.last_bytes(roll_digits - 1)}"
  } else {
    digits.pad_start(roll_digits)
  }
}

fn status_line(state: App) {
  message = state.save_warning else state.message
  if not state.unread.is_empty() {
    ui.label("Press any key to go on, or q to close this.", style: Style { reverse: true })
  } else if message.is_empty() {
    ui.label(short_help, style: Style { dim: true })
  } else {
    ui.label(message, style: Style { color: :yellow, bold: true })
  }
}

fn prompt_line(edit state: App) {
  ui.row(height: :fixed(1), () => {
    ui.label(":")
    if edit state.prompt is some(typed) and ui.text_input("command", edit typed) {
      line = copy typed
      state.prompt = none
      state.run(line)
    }
  })

  if ui.is_pressed(:escape) { state.prompt = none }
}
