// The built-in cartridge, which is assembled from game.asm when the editor is built.
import ./assembler
import ./memory { Memory }
import ./processor { Cartridge }

const source: Str = embed "game.asm"
const assembled: assembler.Assembled = assemble_game()

pub const cartridge: Cartridge = assembled.cartridge

fn assemble_game() -> assembler.Assembled {
  hardware: assembler.Names = Map.of_pairs([
    ("map", memory.map),
    ("map_columns", memory.map_columns),
    ("sprites", memory.sprites),
    ("sprite_count", memory.sprite_count),
    ("scroll", memory.scroll),
    ("sky_color", memory.sky_color),
    ("channels", memory.channels),
    ("frame_count", memory.frame_count),
  ])
  assembler.assemble(source, hardware) catch e { panic("game.asm, line {e.number}") }
}

// Where the game keeps its variables.
pub const level = address("level")
pub const coins = address("coins")
pub const banked_coins = address("banked_coins")
pub const deaths = address("deaths")
pub const hero_x = address("hero_x")
pub const hero_y = address("hero_y")
pub const speed_x = address("speed_x")
pub const speed_y = address("speed_y")
pub const on_ground = address("on_ground")
pub const faces_left = address("faces_left")
pub const last_pad = address("last_pad")
pub const tune_clock = address("tune_clock")
pub const finish_frame = address("finish_frame")
pub const enemies_end = address("enemies_end")
pub const enemies = address("enemies")
pub const tune = address("tune")

// Places in its code. Between turns, the processor has just run the `wait` at the label turn.
pub const load_level = u16(address("load_level"))
pub const turn_start = u16(address("turn") + 1)
pub const after_hero_sprite = address("after_hero_sprite")
pub const after_death_crunch = address("after_death_crunch")

// The game's variables that a player watches. Positions and speeds are in sixteenths of a pixel.
pub data Watch {
  level: Int,
  x: Int,
  y: Int,
  speed_x: Int,
  speed_y: Int,
  coins: Int,
  deaths: Int,
  finish_frame: Int?,  // The frame on which the last door opened.
}

pub fn watch(state: Memory) -> Watch {
  finished = Int(state.load_le32(finish_frame))
  Watch {
    level: memory.signed_word(state, level) + 1,
    x: memory.signed_word(state, hero_x),
    y: memory.signed_word(state, hero_y),
    speed_x: memory.signed_word(state, speed_x),
    speed_y: memory.signed_word(state, speed_y),
    coins: memory.signed_word(state, coins),
    deaths: Int(state.load_le16(deaths)),
    finish_frame: if finished == 0 { none } else { finished },
  }
}

// The value of a label or a constant in game.asm.
pub fn address(name: Str) -> Int {
  assembled.names.get(name) else panic("game.asm has no {name}")
}

test "the cartridge ends with four whole levels" {
  expect memory.rom + cartridge.rom.size - address("levels")
    == 4 * memory.map_columns * memory.map_rows
}
