// Prints what a script's commands show.
import system { Stdout }
import ./commands
import ./editor { Editor }
import ./script { Script }

const write_size = 64 << 10

// A snapshot costs about as much as playing 30 frames, so a script is quickest with few of them.
const slot_size = 64
const max_share = 16 << 10

pub fn print(checked: Script, allowance: Size) {
  // The `snapshots` command reports on those that the full-screen editor would take.
  var target = if checked.reports_snapshots {
    Editor.new(checked.start, allowance)
  } else {
    Editor.new(checked.start, min(allowance, max_share), slot_size)
  }

  var position = 0, text = ""
  while checked.next(edit position) is some(action) {
    view = script.repeat(edit target, action)
    commands.add_view(edit text, edit target, view)
    if text.size >= write_size {
      Stdout.write(text)
      text.clear()
    }
  }

  Stdout.write(text)
}
