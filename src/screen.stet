// Draws the full-screen editor, which fits in 80 columns and 24 rows.
import extra/term_ui as ui
import extra/tui { Frame, Style }
import ./app { App }
import ./buttons
import ./picture
import ./report
import ./sound

const frame_time = 1s / 60
const short_help = "Up Down: move  lrudab: buttons  Space: play  p: pin  ?: all keys  q: quit"

pub fn show(edit state: App, has_color: Bool) {
  if state.prompt is none {
    ui.intercept_keys(event => {
      :key(key, :plain) = event else return false
      if not state.press(key) { ui.quit() }
      true
    })
  }

  if state.is_playing and ui.every("play", frame_time) { state.move_by(1) }

  ui.canvas((edit canvas) => {
    if state.unread.is_empty() {
      draw_editor(edit canvas, state, has_color)
    } else {
      for row, line in state.unread.first_items(app.page_rows) {
        canvas.put(0, row, line, Style {})
      }
    }
  })

  if state.prompt is none { status_line(state) } else { prompt_line(edit state) }
}

fn draw_editor(edit canvas: Frame, state: App, has_color: Bool) {
  console = state.scene.console
  left = draw_roll(edit canvas, state) + 1
  var title = "", watch = ""
  report.add_title(edit title, state.editor, console)
  if state.pin is not none { title.add(" [pinned]") }
  canvas.put(left, 0, title, Style { bold: true })

  drawn = picture.draw(console.state)
  for row in 0..picture.height / 2 {
    if not has_color {
      canvas.put(left, row + 1, drawn.text_row(row), Style {})
      continue
    }

    for column in 0..picture.width {
      (upper, lower) = drawn.cell(column, row)
      canvas.put(left + column, row + 1, "▀", Style { color: ink(upper), background: ink(lower) })
    }
  }

  below = picture.height / 2 + 1
  report.add_watch(edit watch, console, separator: "  ")
  canvas.put(0, below, watch, Style {})
  canvas.put(0, below + 1, sound.waveform(console.state, left - 1), Style { color: :cyan })
  canvas.put(left, below + 1, sound.describe(console.state), Style {})
  chain = state.editor.timeline.chain
  usage = "{chain.count()} snapshots, {chain.used().ceil_div(1024)}K"
  canvas.put(left + picture.width - usage.size, below + 1, usage, Style { dim: true })
}

fn ink(color: picture.Color) -> tui.Color { :rgb(color.rgb.0, color.rgb.1, color.rgb.2) }

// Lists the buttons of the frames around the cursor, and returns the list's width.
fn draw_roll(edit canvas: Frame, state: App) -> Int {
  digits = max("{state.editor.last_frame()}".size, 7)
  canvas.put(0, 0, "{"frame".pad_start(digits)} {buttons.letters}", Style { bold: true })
  for offset, is_ignored in state.scene.lag_marks {
    frame = state.scene.first_listed + offset
    held = if frame == 0 {
      "on    "
    } else {
      buttons.columns(state.editor.movie.inputs().at(frame - 1))
    }

    line = "{"{frame}".pad_start(digits)} {held}{if is_ignored { "*" } else { " " }}"
    style = Style {
      color: if is_ignored { :red } else { :usual },
      reverse: frame == state.editor.cursor,
    }

    canvas.put(0, offset + 1, line, style)
  }

  digits + buttons.letters.size + 2
}

fn status_line(state: App) {
  if not state.unread.is_empty() {
    ui.label("Press any key to go on, or q to close this.", style: Style { reverse: true })
  } else if state.message.is_empty() {
    ui.label(short_help, style: Style { dim: true })
  } else {
    ui.label(state.message, style: Style { color: :yellow, bold: true })
  }
}

fn prompt_line(edit state: App) {
  ui.row(height: :fixed(1), () => {
    ui.label(":")
    if edit state.prompt is some(typed) and ui.text_input("command", edit typed) {
      line = copy typed
      state.prompt = none
      state.run(line)
    }
  })

  if ui.is_pressed(:escape) { state.prompt = none }
}
