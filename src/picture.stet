// The picture chip, which draws a scrolling map of tiles, and sprites over it.
import ./memory { Memory, signed_word }
import ./tables

pub const width = 64
pub const height = 40
const tile_size = 4

// `key` stands for the color in a pattern, and `glyph` stands for it where there's no color.
// Later rows are the ones that matter more to a player.
pub table Color | key: u8 | glyph: Ascii | rgb: (u8, u8, u8) {
  black         | '0'     | ' '          | (0, 0, 0)
  day           | '1'     | ' '          | (110, 180, 250)
  dusk          | '2'     | ' '          | (235, 150, 120)
  night         | '3'     | ' '          | (24, 26, 64)
  white         | 'w'     | '.'          | (250, 250, 250)
  leaf          | 'l'     | ','          | (30, 125, 60)
  earth         | 'e'     | '%'          | (140, 90, 50)
  shade         | 'd'     | '%'          | (95, 58, 38)
  brick         | 'b'     | '&'          | (185, 95, 65)
  grass         | 'g'     | '#'          | (85, 200, 70)
  steel         | 's'     | '^'          | (200, 205, 220)
  door          | 't'     | 'D'          | (20, 150, 160)
  gold          | 'y'     | 'o'          | (255, 220, 40)
  purple        | 'p'     | 'M'          | (140, 50, 190)
  blue          | 'u'     | '@'          | (40, 70, 220)
  skin          | 'k'     | '@'          | (255, 215, 175)
  red           | 'r'     | '@'          | (230, 30, 40)
}

const skies: [Color; 4] = [:black, :day, :dusk, :night]

// Four rows of four pixels, in which a dot is clear.
table art(pattern: u8) -> Str {
  '#'  => "gggg gege eeee edee"
  '%'  => "eeee eeed eeee edee"
  '&'  => "bbbd dddd bdbb bdbb"
  '^'  => ".... .s.s .s.s ssss"
  'o'  => ".... .yy. .yy. ...."
  'D'  => ".tt. tttt ttyt tttt"
  'b'  => ".... .... .ll. llll"
  'c'  => ".... ..ww .www wwww"
  'd'  => ".... w... www. wwww"
  's'  => ".... .w.. .... ...."
  'e'  => ".pp. wpwp pppp p.p."
  'h'  => ".rrr .kk. ruur .uu."
  'i'  => ".rrr .kk. .uu. u..u"
  else => ".... .... .... ...."
}

// A color's position in `Color`. No pattern has black in it, so 0 stands for a clear pixel.
type Ink = u8

const patterns: [[Ink; tile_size * tile_size]; 256] = tables.of(pattern => decode(art(u8(pattern))))

fn decode(rows: Str) -> [Ink; tile_size * tile_size] {
  var pixels = [Ink(0); tile_size * tile_size]
  for y, row in rows.words().list() {
    for x, key in row.bytes {
      pixels[position(x, y, tile_size)] =
        Ink(Color.all.find_where(color => color.key == key) else 0)
    }
  }

  pixels
}

// A terminal's cell shows two pixels, one above the other, so those are stored together.
fn position(x: Int, y: Int, row_width: Int) -> Int { 2 * ((y >> 1) * row_width + x) + (y & 1) }

// With a margin on each side, a tile never has to be cut off.
const padded_width = tile_size + width + tile_size

pub type Picture { pixels: [Ink; padded_width * height], sky: Color }

// The screen can show a part of a tile on each side.
const scene_columns = width / tile_size + 1

// It's at least partly on the screen.
pub data Sprite {
  left: SpriteLeft = 0,
  top: SpriteTop = 0,
  pattern: u8 = 0,
  is_mirrored: Bool = false,
}

pub type SpriteLeft = i8 where -tile_size < it < width
pub type SpriteTop = i8 where -tile_size < it < height
pub type Shift = u8 where it < tile_size

// The part of the map that can be seen.
pub type Tiles = [u8; scene_columns * memory.map_rows]

// The part of the console's state that can be seen.
pub data Scene {
  tiles: Tiles = [0; scene_columns * memory.map_rows],
  shift: Shift,  // How much of the first column is off the screen.
  sky: Color,
  sprites: [Sprite; memory.max_sprites] = [Sprite {}; memory.max_sprites],
  sprite_count: u8 = 0,
}

pub inline fn Scene.of(state: Memory) -> Scene {
  scroll = signed_word(state, memory.scroll)
  var scene = Scene {
    shift: Shift(scroll.floor_mod(tile_size)),
    sky: skies[state[memory.sky_color] & 3],
  }

  first = scroll.floor_div(tile_size)
  for row in 0..memory.map_rows {
    tiles = state[memory.map..].chunk(row, memory.map_columns)
    edit seen = scene.tiles.chunk(row, scene_columns)
    if 0 <= first <= memory.map_columns - scene_columns {
      seen.copy_from(tiles[first..first + scene_columns])
    } else {
      for column in 0..scene_columns { seen[column] = tiles.get(first + column) else 0 }
    }
  }

  for number in 0..min(Int(state[memory.sprite_count]), memory.max_sprites) {
    at = memory.sprites + number * memory.sprite_size
    left = SpriteLeft.of(signed_word(state, at)) else continue
    top = SpriteTop.of(signed_word(state, at + 2)) else continue
    is_mirrored = signed_word(state, at + 6) != 0
    scene.sprites[scene.sprite_count] = Sprite { left, top, pattern: state[at + 4], is_mirrored }
    scene.sprite_count += 1
  }

  scene
}

pub fn draw(state: Memory) -> Picture { Scene.of(state).draw() }

pub inline fn Scene.draw(self) -> Picture {
  var picture = Picture { pixels: [0; padded_width * height], sky: @sky }

  // Each half of a tile is a row of four cells, which is eight bytes.
  for row in 0..memory.map_rows {
    start = position(tile_size - @shift, row * tile_size, padded_width)
    for column in 0..scene_columns {
      tile = patterns[@tiles[row * scene_columns + column]]
      picture.pixels.store_le64(start + 8 * column, tile.load_le64(0))
      picture.pixels.store_le64(start + 8 * column + 2 * padded_width, tile.load_le64(8))
    }
  }

  for sprite in @sprites[..@sprite_count] { picture.stamp(sprite) }
  picture
}

inline fn Picture.stamp(edit self, sprite: Sprite) {
  for row in 0..tile_size {
    y = Int(sprite.top) + row
    if not 0 <= y < height { continue }
    for x in 0..tile_size {
      column = if sprite.is_mirrored { tile_size - 1 - x } else { x }
      ink = patterns[sprite.pattern][position(column, row, tile_size)]
      edit pixel = @pixels[position(tile_size + Int(sprite.left) + x, y, padded_width)]
      pixel = if ink == 0 { pixel } else { ink }
    }
  }
}

// The cell's upper pixel, and its lower one.
pub fn Picture.cell(self, column: Int, row: Int) -> (Color, Color) {
  at = position(tile_size + column, 2 * row, padded_width)
  (@color(@pixels[at]), @color(@pixels[at + 1]))
}

fn Picture.color(self, ink: Ink) -> Color {
  if ink == 0 { @sky } else { Color.all[ink] }
}

// Clear shares the blank of the first sky, so that the rest fit in one vector.
const glyphs: [Ascii; 16] = tables.of(index => Color.all[index + 1].glyph)

// One row of cells, without color.
pub inline fn Picture.glyph_row(self, row: Int) -> [Ascii; width] {
  require 0 <= row < height / 2

  start = position(tile_size, 2 * row, padded_width)
  var line = [Ascii(' '); width]
  for column in 0..width {
    ink = max(@pixels[start + 2 * column], @pixels[start + 2 * column + 1])
    line[column] = glyphs[ink.saturating_sub(1) & 15]
  }

  line
}

pub fn Picture.text_row(self, row: Int) -> Text { @glyph_row(row).as_str() }
