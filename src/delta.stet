// The XOR of two states, with its zeros left out. Applying it to either state gives the other.
//
// For each group of eight bytes that differs, a delta has the group's number, a byte with a bit for
// each byte that differs, and then the XOR of those bytes.
import ./memory { Memory }

const groups = memory.size / 8
const max_size = groups * (2 + 8)

pub type Delta { buffer: [u8; max_size], size: Size } where size <= max_size

pub fn Delta.bytes(self) -> [u8] { @buffer[..@size] }

pub fn between(a: Memory, b: Memory) -> Delta {
  var buffer = [u8(0); max_size], size = 0
  for group in 0..groups {
    difference = a.load_le64(8 * group) ^ b.load_le64(8 * group)
    if difference == 0 { continue }

    // Every byte is stored, and the next one overwrites it if it's zero. That takes no branches.
    var mask: u8 = 0, end = size + 2
    for index in 0..8 {
      byte = u8.wrap(difference >> (8 * index))
      buffer[end] = byte
      end += Int(byte != 0)
      mask |= u8(Int(byte != 0)) << index
    }

    (buffer[size], buffer[size + 1]) = (u8(group), mask)
    size = end
  }

  Delta { buffer, size }
}

// `bytes` must have come from `between`.
pub fn apply(bytes: [u8], edit state: Memory) {
  var at = 0
  while at < bytes.size {
    start = 8 * Int(bytes[at])
    var mask = bytes[at + 1]
    at += 2
    while mask != 0 {
      state[start + mask.trailing_zeros()] ^= bytes[at]
      at += 1
      mask &= mask - 1
    }
  }
}
