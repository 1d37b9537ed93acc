// Prints what a script's commands show.
import system { Stdout }
import ./commands
import ./editor { Editor }
import ./printout { Printout }
import ./script { Script }

const write_size = 64 << 10

// A snapshot costs about as much as playing 30 frames, so a script is quickest with few of them.
const slot_size = 64
const max_share = 16 << 10

pub fn print(checked: Script, allowance: Size) {
  // The `snapshots` command reports on those that the full-screen editor would take.
  var target = if checked.reports_snapshots {
    Editor.new(checked.start, allowance)
  } else {
    Editor.new(checked.start, min(allowance, max_share), slot_size)
  }

  var position = 0, out = Printout.new()
  while checked.next(edit position) is some(action) {
    view = script.repeat(edit target, action)
    commands.add_view(edit out, edit target, view)
    if out.text.size >= write_size {
      out.write(piece => Stdout.write(piece))
      out = Printout.new()
    }
  }

  out.write(piece => Stdout.write(piece))
}
