// Output that's waiting to be printed. Its pictures aren't drawn until then, since they take many
// times the room as text.
import ./picture { Scene }

pub type Printout {
  pub text: Text = "",
  pictures: List<Placed> = [],
  tiles: List<picture.Tiles> = [],  // Pictures that come together often have the same ones.
  sprites: List<picture.Sprite> = [],
}

// A picture that comes after `position` bytes of the text, without its tiles and sprites.
type Placed {
  position: Size,
  has_new_tiles: Bool,
  shift: picture.Shift,
  sky: picture.Color,
  sprite_count: u8,
}

const border: Text = "+{"-".repeat(picture.width)}+\n"
const picture_size = border.size * (picture.height / 2 + 2)
const piece_size = 60 << 10

pub fn Printout.new() -> Printout { Printout {} }

// Keeps its memory, to be used again.
pub fn Printout.clear(edit self) {
  @text.clear()
  @pictures.clear()
  @tiles.clear()
  @sprites.clear()
}

pub fn Printout.add_picture(edit self, scene: Scene) {
  has_new_tiles = @tiles.last() != scene.tiles
  if has_new_tiles { @tiles.push(scene.tiles) }
  @sprites.extend(scene.sprites[..scene.sprite_count])
  Scene { shift, sky, sprite_count, .. } = scene
  @pictures.push(Placed { position: @text.size, has_new_tiles, shift, sky, sprite_count })
}

// Passes on all of it, in pieces that are small enough to stay in the cache.
pub fn Printout.write(self, add: fn(Str)) {
  var piece = "", written = 0, tiles_used = 0, sprites = @sprites[..]
  piece.reserve(min(@pictures.size * picture_size, piece_size + picture_size))
  for placed in @pictures {
    Placed { position, has_new_tiles, shift, sky, sprite_count } = placed
    before = @text[written..position]
    if piece.size + before.size < piece_size {
      piece.add(before)
    } else {
      add(piece)
      piece.clear()
      if before.size < piece_size { piece.add(before) } else { add(before) }
    }

    tiles_used += Int(has_new_tiles)
    var scene = Scene { tiles: @tiles[tiles_used - 1], shift, sky, sprite_count }
    scene.sprites[..sprite_count].copy_from(sprites[..sprite_count])
    sprites = sprites[sprite_count..]
    draw(edit piece, scene)
    written = position
  }

  add(piece)
  add(@text[written..])
}

pub fn Printout.whole(self) -> Text {
  var whole = ""
  @write(piece => whole.add(piece))
  whole
}

simd fn draw(edit text: Text, scene: Scene) {
  drawn = scene.draw()
  text.add(border)
  for row in 0..picture.height / 2 { text.add("|{drawn.glyph_row(row).as_str()}|\n") }
  text.add(border)
}

test "pictures stay in their places, however it's cut into pieces" {
  note = "x".repeat(each(0, 500, piece_size))
  blank = border + "|{" ".repeat(picture.width)}|\n".repeat(picture.height / 2) + border
  var out = Printout.new()
  for _ in 0..50 {
    out.add_picture(Scene.of([0; 2048]))
    out.text.add(note)
  }

  expect out.whole() == (blank + note).repeat(50)
}
