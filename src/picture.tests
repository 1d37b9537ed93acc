import random

fn with_sprite(x: Int, y: Int, is_mirrored: Bool) -> Memory {
  var state: Memory = [0; memory.size]
  state[memory.sprite_count] = 1
  for index, word in [x, y, 'h', Int(is_mirrored)] {
    state.store_le16(memory.sprites + 2 * index, u16.wrap(word))
  }

  state
}

test "tiles move with the scroll, over the sky" {
  var state: Memory = [0; memory.size]
  state[memory.sky_color] = 1
  state[memory.map + memory.map_columns + 2] = '#'
  expect draw(state).text_row(2).trim_end() == "        ####"
  state[memory.scroll] = 10
  expect draw(state).text_row(2).trim_end() == "##"
  expect draw(state).cell(0, 2) == (:grass, :grass) and draw(state).cell(2, 2) == (:day, :day)
}

test "a sprite can be mirrored, and is cut off at the edges" {
  expect draw(with_sprite(0, 0, false)).text_row(0).trim_end() == " @@@"
  expect draw(with_sprite(0, 0, true)).text_row(0).trim_end() == "@@@"
  expect draw(with_sprite(-3, -2, false)).text_row(0).trim_end() == "@"
  expect draw(with_sprite(62, 38, false)).text_row(19).trim_start() == "@"
}

test "any state can be drawn" (byte: u8) {
  expect draw([byte; memory.size]).text_row(0).size == width
}

// The picture chip a pixel at a time, row by row.
fn plain_draw(state: Memory) -> List<Color> {
  var pixels = List.filled(width * height, skies[state[memory.sky_color] & 3])
  scroll = signed_word(state, memory.scroll)
  for row in 0..memory.map_rows {
    for column in 0..memory.map_columns {
      pattern = state[memory.map + row * memory.map_columns + column]
      plain_stamp(edit pixels, pattern, column * 4 - scroll, row * 4, false)
    }
  }

  for number in 0..min(Int(state[memory.sprite_count]), memory.max_sprites) {
    at = memory.sprites + number * memory.sprite_size
    (left, top) = (signed_word(state, at), signed_word(state, at + 2))
    plain_stamp(edit pixels, state[at + 4], left, top, signed_word(state, at + 6) != 0)
  }

  pixels
}

fn plain_stamp(edit pixels: [Color], pattern: u8, left: Int, top: Int, is_mirrored: Bool) {
  for y in max(top, 0)..min(top + 4, height) {
    for x in max(left, 0)..min(left + 4, width) {
      key = art(pattern)[5 * (y - top) + if is_mirrored { 3 - (x - left) } else { x - left }]
      if Color.all.first_where(color => color.key == key) is some(color) {
        pixels[y * width + x] = color
      }
    }
  }
}

test "any scene is drawn as it would be a pixel at a time" (seed: u64) {
  var rng = random.new(seed), state: Memory = [0; memory.size]
  for edit byte in state { byte = "#%&^oDbcdsehi..."[rng.below(16)] }
  state[memory.sprite_count] = u8(rng.below(18))
  state.store_le16(memory.scroll, u16.wrap(rng.below(500) - 80))
  for at in memory.sprites..memory.sprite_count by memory.sprite_size {
    state.store_le16(at, u16.wrap(rng.below(width + 12) - 6))
    state.store_le16(at + 2, u16.wrap(rng.below(height + 12) - 6))
    state.store_le16(at + 6, u16(rng.below(2)))
  }

  (drawn, expected) = (draw(state), plain_draw(state))
  for row in 0..height / 2 {
    for column, glyph in drawn.glyph_row(row) {
      (upper, lower) =
        (expected[2 * row * width + column], expected[(2 * row + 1) * width + column])
      expect drawn.cell(column, row) == (upper, lower)
      expect glyph == if Int(upper) > Int(lower) { upper.glyph } else { lower.glyph }
    }
  }
}
