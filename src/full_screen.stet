// Runs the full-screen editor, and saves its edits as they're made and on the way out.
import io
import screen_io { ScreenIo }
import terminal
import extra/term_ui as ui
import ./app { App }
import ./editor { Editor }
import ./exit { Failure }
import ./movie_file
import ./screen
import ./storage { RunFile }

const save_interval = 250ms

pub fn run(edit file: RunFile, allowance: Size) {
  var state = App.new(Editor.new(file.movie(), allowance)), saved_changes = 0
  has_color = terminal.palette(:output) is :ansi256 | :true_color
  (_, received) = terminal.full_screen(5s, display => with ScreenIo = display.io() {
    ui.run_without_undo(ui.Options { uses_mouse: false }, (edit provider) => {
      with ui.View = edit provider {
        screen.show(edit state, has_color)
        if state.editor.changes > saved_changes and ui.every("save", save_interval) {
          if autosave(edit file, edit state) { saved_changes = state.editor.changes }
        }
      }
    })
  }) catch e {
    fail Failure { exit_code: 2, message: "give some commands, or use a terminal: {e}" }
  }

  // This takes effect when main returns.
  if received is some(signal) { Signals.exit_with_signal(signal) }
  if state.editor.changes > saved_changes { save_on_exit(edit file, edit state.editor) }
}

// Returns false if the save failed. Editing goes on, and it's tried again.
fn autosave(edit file: RunFile, edit state: App) -> Bool {
  outcome = file.save(edit state.editor, :merge)
  if outcome.merged is some(merged) { state.show_merge(merged) }
  state.save_warning = outcome.problem
  outcome.problem is none
}

// It's too late for a retry or an undo, so the run is printed if the file may lack some of it.
fn save_on_exit(edit file: RunFile, edit target: Editor) {
  outcome = file.save(edit target, :merge)
  if outcome.problem is some(problem) {
    Console.print(movie_file.encode(outcome.merged?.before else target.movie))
    fail Failure { exit_code: 3, message: "{problem}, so the run is printed above" }
  }

  if outcome.merged is some(merged) and not merged.replaced.is_empty() {
    Console.print(movie_file.encode(merged.before))
    io.print_error("runedit: merged with changes from elsewhere, so your version is printed above")
  }
}
