// The XOR of two states, with its zeros left out. Applying it to either state gives the other.
//
// For each group of eight bytes that differs, a delta has the group's number, a mask with a bit for
// each byte that differs, and then the XOR of those bytes.
part proofs/delta

import ./memory { Memory }

const groups = memory.size / 8
pub const max_size = groups * (2 + 8)

pub type Delta { buffer: [u8; max_size], size: Size } where size <= max_size

pub fn Delta.bytes(self) -> [u8] { @buffer[..@size] }

pub fn between(a: Memory, b: Memory) -> Delta {
  claim joins(result.bytes(), a, b)

  var buffer = [u8(0); max_size], size = 0
  for group in 0..groups {
    invariant 0 <= size <= 10 * group and is_whole(buffer[..size])
    invariant every at in 0..memory.size {
      flip(buffer[..size], at) == if at < 8 * group { a[at] ^ b[at] } else { 0 }
    }

    difference = a.load_le64(8 * group) ^ b.load_le64(8 * group)
    proof bytes_of_difference(a, b, group)
    if difference == 0 { continue }

    spec done = buffer[..size]
    end = size + put_group(u8(group), difference, edit buffer[size..size + 10])
    proof appended(done, buffer[size..end], 0)
    prove every at in 0..memory.size {
      flip(buffer[..end], at) == flip(done, at) ^ flip(buffer[size..end], at)
    } by {
      appended(done, buffer[size..end], at)
    }

    size = end
  }

  Delta { buffer, size }
}

// Returns how much of `out` it has used.
inline fn put_group(group: u8, difference: u64, edit out: [u8]) -> Size {
  require out.size == 10
  claim result <= 10 and is_whole(out[..result])
  claim every at in 0..memory.size {
    flip(out[..result], at) == if at / 8 == group { byte_of(difference, at % 8) } else { 0 }
  }

  // Every byte is stored, and the next one overwrites it if it's zero. That takes no branches.
  var mask: u8 = 0, end = 2
  for index in 0..8 {
    invariant end == 2 + mask.count_ones() <= 2 + index and (Int(mask) >> index) == 0
    invariant every below in 0..index {
      has_bit(mask, below) == (byte_of(difference, below) != 0)
        and if has_bit(mask, below) {
          rank(mask, below) < mask.count_ones()
            and out[2 + rank(mask, below)] == byte_of(difference, below)
        }
    }

    byte = u8.wrap(difference >> (8 * index))
    proof adding_top_bit(mask, index)
    out[end] = byte
    end += Int(byte != 0)
    mask |= u8(Int(byte != 0)) << index
  }

  (out[0], out[1]) = (group, mask)
  end
}

// `bytes` must have come from `between`.
pub fn apply(bytes: [u8], edit state: Memory) {
  claim every at in 0..memory.size { state[at] == (old state)[at] ^ flip(bytes, at) }

  var rest = bytes
  while rest is [group, mask, ..] {
    invariant every at in 0..memory.size {
      state[at] ^ flip(rest, at) == (old state)[at] ^ flip(bytes, at)
    }

    start = 8 * Int(group)
    end = 2 + mask.count_ones()
    spec was = state
    apply_group(mask, rest[2..end], edit state[start..start + 8])
    prove every at in 0..memory.size { state[at] == was[at] ^ first_flip(rest, at) }
    prove every at in 0..memory.size {
      state[at] ^ flip(rest[end..], at) == was[at] ^ flip(rest, at)
    }

    rest = rest[end..]
  }
}

inline fn apply_group(mask: u8, values: [u8], edit group: [u8]) {
  require values.size == mask.count_ones(), group.size == 8
  claim every index in 0..8 {
    group[index] == (old group)[index] ^ unpacked(mask, values, index)
  }

  var left = mask
  for used, value in values {
    invariant left.count_ones() == values.size - used
    invariant every index in 0..8 {
      if has_bit(left, index) {
        has_bit(mask, index)
          and rank(mask, index) == used + rank(left, index)
          and group[index] == (old group)[index]
      } else {
        group[index] == (old group)[index] ^ unpacked(mask, values, index)
      }
    }

    proof clearing_low_bit(left)
    group[left.trailing_zeros()] ^= value
    left &= left - 1
  }
}

// Whether these bytes are a delta between the two states.
pub spec fn joins(bytes: [u8], a: Memory, b: Memory) -> Bool {
  every at in 0..memory.size { flip(bytes, at) == a[at] ^ b[at] }
}

// What a delta XORs into the byte at this address.
pub spec fn flip(bytes: [u8], at: Int) -> u8 {
  [_, mask, ..] = bytes else return 0
  end = 2 + mask.count_ones()
  if end > bytes.size { 0 } else { first_flip(bytes, at) ^ flip(bytes[end..], at) }
}

// The same, for just its first group.
spec fn first_flip(bytes: [u8], at: Int) -> u8 {
  [group, mask, ..] = bytes else return 0
  values = bytes.slice(2, 2 + mask.count_ones()) else return 0
  if at >= 0 and at / 8 == group { unpacked(mask, values, at % 8) } else { 0 }
}

spec fn unpacked(mask: u8, values: [u8], index: Int) -> u8 {
  require 0 <= index < 8

  if has_bit(mask, index) { values.get(rank(mask, index)) else 0 } else { 0 }
}

// Whether the bytes end where a group does.
spec fn is_whole(bytes: [u8]) -> Bool {
  [_, mask, ..] = bytes else return bytes.is_empty()
  end = 2 + mask.count_ones()
  end <= bytes.size and is_whole(bytes[end..])
}

spec fn has_bit(mask: u8, index: Int) -> Bool {
  require 0 <= index < 8

  ((mask >> index) & 1) == 1
}

// How many of the mask's bits are below this one.
spec fn rank(mask: u8, index: Int) -> Int {
  require 0 <= index < 8

  (mask & ((u8(1) << index) - 1)).count_ones()
}

spec fn byte_of(word: u64, index: Int) -> u8 {
  require 0 <= index < 8

  u8.wrap(word >> (8 * index))
}
