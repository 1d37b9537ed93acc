fn with_sprite(x: Int, y: Int, is_mirrored: Bool) -> Memory {
  var state: Memory = [0; memory.size]
  state[memory.sprite_count] = 1
  for index, word in [x, y, 'h', Int(is_mirrored)] {
    state.store_le16(memory.sprites + 2 * index, u16.wrap(word))
  }

  state
}

test "tiles move with the scroll, over the sky" {
  var state: Memory = [0; memory.size]
  state[memory.sky_color] = 1
  state[memory.map + memory.map_columns + 2] = '#'
  expect draw(state).text_row(2).trim_end() == "        ####"
  state[memory.scroll] = 10
  expect draw(state).text_row(2).trim_end() == "##"
  expect draw(state).cell(0, 2) == (:grass, :grass) and draw(state).cell(2, 2) == (:day, :day)
}

test "a sprite can be mirrored, and is cut off at the edges" {
  expect draw(with_sprite(0, 0, false)).text_row(0).trim_end() == " @@@"
  expect draw(with_sprite(0, 0, true)).text_row(0).trim_end() == "@@@"
  expect draw(with_sprite(-3, -2, false)).text_row(0).trim_end() == "@"
  expect draw(with_sprite(62, 38, false)).text_row(19).trim_start() == "@"
}

test "any state can be drawn" (byte: u8) {
  expect draw([byte; memory.size]).text_row(0).size == width
}
