// The XOR of two states, with its zeros left out. Applying it to either state gives the other.
//
// For each group of eight bytes that differs, a delta has the group's number, a mask with a bit for
// each byte that differs, and then the XOR of those bytes.
part proofs/delta

import masks
import ./memory { Memory }
import ./tables

const groups = memory.size / 8
pub const max_size = groups * (2 + 8)

pub type Delta { buffer: [u8; max_size], size: Size } where size <= max_size

pub fn Delta.bytes(self) -> [u8] { @buffer[..@size] }

pub simd fn between(a: Memory, b: Memory) -> Delta {
  claim joins(result.bytes(), a, b)

  var buffer = [u8(0); max_size], size = 0
  for block in 0..groups / 32 {
    // What's been written is a whole delta for the groups so far.
    invariant 0 <= size <= 320 * block and joins_groups(buffer[..size], a, b, 32 * block)

    first = 32 * block
    var differing = masks.bitmask_x32(offset => difference(a, b, first + offset) != 0)
    spec var passed = 0
    while differing != 0 {
      invariant 0 <= passed <= 32 and 0 <= size <= 10 * (first + passed)
      invariant every offset in 0..32 {
        (((differing >> offset) & 1) == 1)
          == (offset >= passed and difference(a, b, first + offset) != 0)
      }

      group = first + differing.trailing_zeros()
      proof passing_equal_groups(buffer[..size], a, b, first + passed, group)
      spec done = buffer[..size]
      end = size + put_group(u8(group), difference(a, b, group), edit buffer[size..size + 10])
      proof adding_group(done, buffer[size..end], a, b, group)
      size = end
      spec passed = group - first + 1
      differing &= differing - 1
    }
  }

  Delta { buffer, size }
}

inline fn difference(a: Memory, b: Memory, group: Int) -> u64 {
  require 0 <= group < groups

  a.load_le64(8 * group) ^ b.load_le64(8 * group)
}

// Returns how much of `out` it has used.
inline fn put_group(group: u8, word: u64, edit out: [u8]) -> Size {
  require out.size == 10
  claim result <= 10 and is_whole(out[..result])
  claim every at in 0..memory.size {
    flip(out[..result], at) == if at / 8 == group { byte_of(word, at % 8) } else { 0 }
  }

  mask = nonzero_bytes(word)
  (out[0], out[1]) = (group, mask)
  values = packed(word, mask)
  out.store_le64(2, values)
  prove every index in 0..8 { out[2 + index] == byte_of(values, index) }
  proof ranks_fit(mask)
  2 + mask.count_ones()
}

inline fn nonzero_bytes(word: u64) -> u8 {
  claim every index in 0..8 { has_bit(result, index) == (byte_of(word, index) != 0) }

  var bytes = [u8(0); 16]
  bytes.store_le64(0, word)
  u8.wrap(masks.bitmask_x16(index => bytes[index] != 0))
}

// Moves the mask's bytes to the low end.
inline fn packed(word: u64, mask: u8) -> u64 {
  claim every index in 0..8 {
    if has_bit(mask, index) {
      rank(mask, index) < 8 and byte_of(result, rank(mask, index)) == byte_of(word, index)
    }
  }

  proof shuffles_follow_ranks(mask)
  shuffled(word, packings[mask])
}

// Moves them back, with zeros between.
inline fn spread(values: u64, mask: u8) -> u64 {
  claim every index in 0..8 {
    if has_bit(mask, index) {
      rank(mask, index) < mask.count_ones()
        and byte_of(result, index) == byte_of(values, rank(mask, index))
    } else {
      byte_of(result, index) == 0
    }
  }

  proof shuffles_follow_ranks(mask)
  shuffled(values, unpackings[mask])
}

// `bytes` must have come from `between`.
pub simd fn apply(bytes: [u8], edit state: Memory) {
  claim every at in 0..memory.size { state[at] == (old state)[at] ^ flip(bytes, at) }

  var rest = bytes
  while rest is [group, mask, ..] {
    invariant every at in 0..memory.size {
      state[at] ^ flip(rest, at) == (old state)[at] ^ flip(bytes, at)
    }

    start = 8 * Int(group)
    end = 2 + mask.count_ones()
    spec was = state
    apply_group(mask, rest[2..], edit state[start..start + 8])
    proof ranks_fit(mask)
    prove every at in 0..memory.size { state[at] == was[at] ^ first_flip(rest, at) }
    prove every at in 0..memory.size {
      state[at] ^ flip(rest[end..], at) == was[at] ^ flip(rest, at)
    }

    rest = rest[end..]
  }
}

// Other bytes may follow the group's values.
inline fn apply_group(mask: u8, values: [u8], edit group: [u8]) {
  require values.size >= mask.count_ones(), group.size == 8
  claim every index in 0..8 {
    group[index] == (old group)[index] ^ unpacked(mask, values, index)
  }

  flips = spread(first_word(values), mask)
  group.store_le64(0, group.load_le64(0) ^ flips)
  prove every index in 0..8 { group[index] == (old group)[index] ^ byte_of(flips, index) }
}

inline fn first_word(bytes: [u8]) -> u64 {
  claim every index in 0..8 {
    if index < bytes.size { byte_of(result, index) == bytes[index] }
  }

  if bytes.size >= 8 { bytes.load_le64(0) } else { bytes.load_le64_padded() }
}

// Which byte of a word goes to each place. 8 gives a zero.
type Shuffle = [u8; 16]

const packings: [Shuffle; 256] = tables.of(mask => {
  places = set_bits(mask)
  tables.of(index => u8(places.get(index) else 8))
})

const unpackings: [Shuffle; 256] = tables.of(mask => {
  places = set_bits(mask)
  tables.of(index => u8(places.find(index) else 8))
})

fn set_bits(mask: Int) -> List<Int> {
  List.filled_by(8, bit => bit).filter(bit => ((mask >> bit) & 1) == 1)
}

inline fn shuffled(word: u64, shuffle: Shuffle) -> u64 {
  claim every index in 0..8 {
    if shuffle[index] < 8 { byte_of(result, index) == byte_of(word, shuffle[index]) }
  }

  claim every index in 0..8 {
    if shuffle[index] == 8 { byte_of(result, index) == 0 }
  }

  var from = [u8(0); 16], to = [u8(0); 16]
  from.store_le64(0, word)
  prove every index in 0..8 { from[index] == byte_of(word, index) }
  for index in 0..16 { to[index] = from[shuffle[index] & 15] }
  prove every index in 0..8 { byte_of(to.load_le64(0), index) == to[index] }
  to.load_le64(0)
}

// Whether these bytes are a delta between the two states.
pub spec fn joins(bytes: [u8], a: Memory, b: Memory) -> Bool {
  every at in 0..memory.size { flip(bytes, at) == a[at] ^ b[at] }
}

// What a delta XORs into the byte at this address.
pub spec fn flip(bytes: [u8], at: Int) -> u8 {
  [_, mask, ..] = bytes else return 0
  end = 2 + mask.count_ones()
  if end > bytes.size { 0 } else { first_flip(bytes, at) ^ flip(bytes[end..], at) }
}

// The same, for just its first group.
spec fn first_flip(bytes: [u8], at: Int) -> u8 {
  [group, mask, ..] = bytes else return 0
  values = bytes.slice(2, 2 + mask.count_ones()) else return 0
  if at >= 0 and at / 8 == group { unpacked(mask, values, at % 8) } else { 0 }
}

spec fn unpacked(mask: u8, values: [u8], index: Int) -> u8 {
  require 0 <= index < 8

  if has_bit(mask, index) { values.get(rank(mask, index)) else 0 } else { 0 }
}

// Whether the bytes end where a group does.
spec fn is_whole(bytes: [u8]) -> Bool {
  [_, mask, ..] = bytes else return bytes.is_empty()
  end = 2 + mask.count_ones()
  end <= bytes.size and is_whole(bytes[end..])
}

spec fn has_bit(mask: u8, index: Int) -> Bool {
  require 0 <= index < 8

  ((mask >> index) & 1) == 1
}

// How many of the mask's bits are below this one.
spec fn rank(mask: u8, index: Int) -> Int {
  require 0 <= index < 8

  (mask & ((u8(1) << index) - 1)).count_ones()
}

spec fn byte_of(word: u64, index: Int) -> u8 {
  require 0 <= index < 8

  u8.wrap(word >> (8 * index))
}
