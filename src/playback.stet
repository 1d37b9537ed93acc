// Prints what a script's commands show.
import system { Stdout }
import ./commands
import ./editor { Editor }
import ./script { Script }

const write_size = 64 << 10

pub fn print(checked: Script, allowance: Size) {
  var target = Editor.new(checked.start, allowance), position = 0, text = ""
  while checked.next(edit position) is some(action) {
    view = script.repeat(edit target, action)
    commands.add_view(edit text, edit target, view)
    if text.size >= write_size {
      Stdout.write(text)
      text.clear()
    }
  }

  Stdout.write(text)
}
