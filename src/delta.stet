// The XOR of two states, with its zeros left out. Applying it to either state gives the other.
//
// For each group of eight bytes that differs, a delta has the group's number, a mask with a bit for
// each byte that differs, and then the XOR of those bytes.
import arrays
import masks
import ./memory { Memory }

const groups = memory.size / 8
pub const max_size = groups * (2 + 8)

pub type Delta { buffer: [u8; max_size], size: Size } where size <= max_size

pub fn Delta.bytes(self) -> [u8] { @buffer[..@size] }

pub simd fn between(a: Memory, b: Memory) -> Delta {
  tested claim joins(result.bytes(), a, b)

  var buffer = [u8(0); max_size], size = 0
  for first in 0..groups by 32 {
    var differing = masks.bitmask_x32(offset => difference(a, b, first + offset) != 0)
    while differing != 0 {
      group = first + differing.trailing_zeros()
      size += put_group(u8(group), difference(a, b, group), edit buffer[size..size + 10])
      differing &= differing - 1
    }
  }

  Delta { buffer, size }
}

inline fn difference(a: Memory, b: Memory, group: Int) -> u64 {
  a.load_le64(8 * group) ^ b.load_le64(8 * group)
}

// Returns how much of `out` it has used.
inline fn put_group(group: u8, word: u64, edit out: [u8]) -> Size {
  require out.size == 10

  var bytes = [u8(0); 16]
  bytes.store_le64(0, word)
  mask = u8.wrap(masks.bitmask_x16(index => bytes[index] != 0))
  (out[0], out[1]) = (group, mask)
  out.store_le64(2, shuffled(word, packings[mask]))
  2 + mask.count_ones()
}

// `bytes` must have come from `between`.
pub simd fn apply(bytes: [u8], edit state: Memory) {
  tested claim every at in 0..memory.size { state[at] == (old state)[at] ^ flip(bytes, at) }

  var rest = bytes
  while rest is [group, mask, ..] {
    values = if rest.size >= 10 { rest.load_le64(2) } else { rest[2..].load_le64_padded() }
    at = 8 * Int(group)
    state.store_le64(at, state.load_le64(at) ^ shuffled(values, unpackings[mask]))
    rest = rest[2 + mask.count_ones()..]
  }
}

// Which byte of a word goes to each place. 8 gives a zero.
type Shuffle = [u8; 16]

const packings: [Shuffle; 256] = arrays.filled_by(mask => {
  places = set_bits(mask)
  arrays.filled_by(index => u8(places.get(index) else 8))
})

const unpackings: [Shuffle; 256] = arrays.filled_by(mask => {
  places = set_bits(mask)
  arrays.filled_by(index => u8(places.find(index) else 8))
})

fn set_bits(mask: Int) -> List<Int> {
  List.filled_by(8, bit => bit).filter(bit => ((mask >> bit) & 1) == 1)
}

inline fn shuffled(word: u64, shuffle: Shuffle) -> u64 {
  var from = [u8(0); 16], to = [u8(0); 16]
  from.store_le64(0, word)
  for index in 0..16 { to[index] = from[shuffle[index] & 15] }
  to.load_le64(0)
}

// Whether these bytes are a delta between the two states.
pub spec fn joins(bytes: [u8], a: Memory, b: Memory) -> Bool {
  every at in 0..memory.size { flip(bytes, at) == a[at] ^ b[at] }
}

// What a delta XORs into the byte at this address.
pub spec fn flip(bytes: [u8], at: Int) -> u8 {
  [_, mask, ..] = bytes else return 0
  end = 2 + mask.count_ones()
  if end > bytes.size { 0 } else { first_flip(bytes, at) ^ flip(bytes[end..], at) }
}

// The same, for just its first group.
spec fn first_flip(bytes: [u8], at: Int) -> u8 {
  [group, mask, ..] = bytes else return 0
  values = bytes.slice(2, 2 + mask.count_ones()) else return 0
  if at >= 0 and at / 8 == group { unpacked(mask, values, at % 8) } else { 0 }
}

spec fn unpacked(mask: u8, values: [u8], index: Int) -> u8 {
  require 0 <= index < 8

  if has_bit(mask, index) { values.get(rank(mask, index)) else 0 } else { 0 }
}

spec fn has_bit(mask: u8, index: Int) -> Bool {
  require 0 <= index < 8

  ((mask >> index) & 1) == 1
}

// How many of the mask's bits are below this one.
spec fn rank(mask: u8, index: Int) -> Int {
  require 0 <= index < 8

  (mask & ((u8(1) << index) - 1)).count_ones()
}
