// Output that's waiting to be printed. Its pictures aren't drawn until then, since they take six
// times the room as text.
import ./picture { Scene }

pub type Printout {
  pub text: Text = "",
  scenes: List<(Size, Scene)> = [],  // Each comes after so many bytes of the text.
}

const border: Text = "+{"-".repeat(picture.width)}+\n"
const piece_size = 60 << 10

pub fn Printout.new() -> Printout { Printout {} }

pub fn Printout.add_picture(edit self, scene: Scene) { @scenes.push((@text.size, scene)) }

// Passes on all of it, in pieces that are small enough to stay in the cache.
pub fn Printout.write(self, add: fn(Str)) {
  var piece = "", written = 0
  for (position, scene) in @scenes {
    before = @text[written..position]
    if piece.size + before.size < piece_size {
      piece.add(before)
    } else {
      add(piece)
      piece.clear()
      if before.size < piece_size { piece.add(before) } else { add(before) }
    }

    draw(edit piece, scene)
    written = position
  }

  add(piece)
  add(@text[written..])
}

pub fn Printout.whole(self) -> Text {
  var whole = ""
  @write(piece => whole.add(piece))
  whole
}

simd fn draw(edit text: Text, scene: Scene) {
  drawn = scene.draw()
  text.add(border)
  for row in 0..picture.height / 2 { text.add("|{drawn.glyph_row(row).as_str()}|\n") }
  text.add(border)
}

test "pictures stay in their places, however it's cut into pieces" {
  note = "x".repeat(each(0, 500, piece_size))
  blank = border + "|{" ".repeat(picture.width)}|\n".repeat(picture.height / 2) + border
  var out = Printout.new()
  for _ in 0..50 {
    out.add_picture(Scene.of([0; 2048]))
    out.text.add(note)
  }

  expect out.whole() == (blank + note).repeat(50)
}
