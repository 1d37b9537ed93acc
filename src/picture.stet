// The picture chip, which draws a scrolling map of tiles, and sprites over it.
import ./memory { Memory, signed_word }

pub const width = 64
pub const height = 40
const tile_size = 4

// `key` stands for the color in a pattern, and `glyph` stands for it where there's no color.
// Later rows are the ones that matter more to a player.
pub table Color | key: u8 | glyph: Str | rgb: (u8, u8, u8) {
  black         | '0'     | " "        | (0, 0, 0)
  day           | '1'     | " "        | (110, 180, 250)
  dusk          | '2'     | " "        | (235, 150, 120)
  night         | '3'     | " "        | (24, 26, 64)
  white         | 'w'     | "."        | (250, 250, 250)
  leaf          | 'l'     | ","        | (30, 125, 60)
  earth         | 'e'     | "%"        | (140, 90, 50)
  shade         | 'd'     | "%"        | (95, 58, 38)
  brick         | 'b'     | "&"        | (185, 95, 65)
  grass         | 'g'     | "#"        | (85, 200, 70)
  steel         | 's'     | "^"        | (200, 205, 220)
  door          | 't'     | "D"        | (20, 150, 160)
  gold          | 'y'     | "o"        | (255, 220, 40)
  purple        | 'p'     | "M"        | (140, 50, 190)
  blue          | 'u'     | "@"        | (40, 70, 220)
  skin          | 'k'     | "@"        | (255, 215, 175)
  red           | 'r'     | "@"        | (230, 30, 40)
}

const skies: [Color; 4] = [:black, :day, :dusk, :night]

// Four rows of four pixels, in which a dot is clear.
table art(pattern: u8) -> Str {
  '#'  => "gggg gege eeee edee"
  '%'  => "eeee eeed eeee edee"
  '&'  => "bbbd dddd bdbb bdbb"
  '^'  => ".... .s.s .s.s ssss"
  'o'  => ".... .yy. .yy. ...."
  'D'  => ".tt. tttt ttyt tttt"
  'b'  => ".... .... .ll. llll"
  'c'  => ".... ..ww .www wwww"
  'd'  => ".... w... www. wwww"
  's'  => ".... .w.. .... ...."
  'e'  => ".pp. wpwp pppp p.p."
  'h'  => ".rrr .kk. ruur .uu."
  'i'  => ".rrr .kk. .uu. u..u"
  else => ".... .... .... ...."
}

const patterns: List<List<Color?>> = List.filled_by(256, pattern => decode(art(u8(pattern))))

fn decode(rows: Str) -> List<Color?> {
  rows.replace(" ", "").bytes.map(key => Color.all.filter(color => color.key == key).first())
}

pub type Picture { pixels: [Color; width * height] }

pub fn draw(state: Memory) -> Picture {
  var picture = Picture { pixels: [skies[state[memory.sky_color] & 3]; width * height] }
  scroll = signed_word(state, memory.scroll)
  for row in 0..memory.map_rows {
    for column in 0..memory.map_columns {
      pattern = state[memory.map + row * memory.map_columns + column]
      picture.stamp(pattern, column * tile_size - scroll, row * tile_size)
    }
  }

  for number in 0..min(Int(state[memory.sprite_count]), memory.max_sprites) {
    at = memory.sprites + number * memory.sprite_size
    is_mirrored = signed_word(state, at + 6) != 0
    picture.stamp(state[at + 4], signed_word(state, at), signed_word(state, at + 2), is_mirrored)
  }

  picture
}

fn Picture.stamp(edit self, pattern: u8, left: Int, top: Int, is_mirrored: Bool = false) {
  for y in max(top, 0)..min(top + tile_size, height) {
    for x in max(left, 0)..min(left + tile_size, width) {
      column = if is_mirrored { tile_size - 1 - (x - left) } else { x - left }
      if patterns[pattern][(y - top) * tile_size + column] is some(color) {
        @pixels[y * width + x] = color
      }
    }
  }
}

// A terminal's cell shows two pixels, one above the other.
pub fn Picture.cell(self, column: Int, row: Int) -> (Color, Color) {
  (@pixels[2 * row * width + column], @pixels[(2 * row + 1) * width + column])
}

// One row of cells, without color.
pub fn Picture.text_row(self, row: Int) -> Text {
  var text = ""
  for column in 0..width {
    (upper, lower) = @cell(column, row)
    text.add(if Int(upper) > Int(lower) { upper.glyph } else { lower.glyph })
  }

  text
}
