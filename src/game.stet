// The built-in cartridge, which is assembled from game.asm when the editor is built.
import ./assembler
import ./memory { Memory }
import ./processor { Cartridge }

const source: Str = embed "game.asm"
const assembled: assembler.Assembled = assemble_game()

pub const cartridge: Cartridge = assembled.cartridge

fn assemble_game() -> assembler.Assembled {
  hardware: assembler.Names = Map.of_pairs([
    ("map", memory.map),
    ("map_columns", memory.map_columns),
    ("sprites", memory.sprites),
    ("sprite_count", memory.sprite_count),
    ("scroll", memory.scroll),
    ("sky_color", memory.sky_color),
    ("channels", memory.channels),
    ("frame_count", memory.frame_count),
  ])
  assembler.assemble(source, hardware) catch e { panic("game.asm, line {e.number}") }
}

// The game's variables that a player watches. Positions and speeds are in sixteenths of a pixel.
pub data Watch {
  level: Int,
  x: Int,
  y: Int,
  speed_x: Int,
  speed_y: Int,
  coins: Int,
  deaths: Int,
  finish_frame: Int?,  // The frame on which the last door opened.
}

pub fn watch(state: Memory) -> Watch {
  finish_frame = Int(state.load_le32(address("finish_frame")))
  Watch {
    level: variable(state, "level") + 1,
    x: variable(state, "hero_x"),
    y: variable(state, "hero_y"),
    speed_x: variable(state, "speed_x"),
    speed_y: variable(state, "speed_y"),
    coins: variable(state, "coins"),
    deaths: Int(state.load_le16(address("deaths"))),
    finish_frame: if finish_frame == 0 { none } else { finish_frame },
  }
}

fn variable(state: Memory, name: Str) -> Int { Int(i16.wrap(state.load_le16(address(name)))) }

fn address(name: Str) -> Int {
  assembled.names.get(name) else panic("game.asm has no {name}")
}

test "the cartridge ends with four whole levels" {
  expect memory.rom + cartridge.rom.size - address("levels")
    == 4 * memory.map_columns * memory.map_rows
}
