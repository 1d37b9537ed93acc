// The console's memory map. All of its state is in these bytes, even the processor's registers, so
// a snapshot of them can't leave anything out. Numbers have their low byte first.

pub const size = 2048

pub type Memory = [u8; size]

// Work RAM starts at 0, and is the game's to lay out.

// The picture chip
pub const map = 0x280  // A pattern's number for each tile, row by row.
pub const map_columns = 96
pub const map_rows = 10
pub const sprites = 0x640  // Four words each: x, y, pattern, and whether it's mirrored.
pub const sprite_size = 8
pub const max_sprites = 16
pub const sprite_count = 0x6c0
pub const scroll = 0x6c2  // A word: the map's pixel that's at the screen's left edge.
pub const sky_color = 0x6c4

// The sound chip. Each channel has a byte each for its note, volume and fade, and a word of phase.
pub const channels = 0x700
pub const channel_size = 8

// A program can read what's from here on, but can't write it.
pub const read_only = 0x7d0
pub const registers = 0x7d0
pub const program_counter = 0x7f0
pub const ignored_input = 0x7f2  // 1 if the last frame didn't read the pad.
pub const frame_count = 0x7f8    // 32 bits
pub const lag_count = 0x7fc      // 32 bits: how many frames have ignored input.

// The cartridge's data appears at this address. It never changes, so it isn't part of the state.
pub const rom = 0x8000

pub fn signed_word(state: Memory, address: Int) -> Int { Int(i16.wrap(state.load_le16(address))) }
