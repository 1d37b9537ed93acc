type Address = Int where 0 <= it < memory.size
type Writes = List<(Address, u8)>

fn state_of(filler: u8, writes: Writes) -> Memory {
  var state: Memory = [filler; memory.size]
  for (address, byte) in writes { state[address] = byte }
  state
}

fn applied(delta: Delta, take state: Memory) -> Memory {
  apply(delta.bytes(), edit state)
  state
}

test "a delta leads from either state to the other" (filler: u8, first: Writes, second: Writes) {
  (a, b) = (state_of(each(0, filler), first), state_of(filler, second))
  expect applied(between(a, b), a) == b and applied(between(a, b), b) == a
}

// Thinning works in place, and relies on this.
test "skipping a state never takes more room" (first: Writes, second: Writes, third: Writes) {
  (a, b, c) = (state_of(0, first), state_of(each(0, 1), second), state_of(each(0, 1), third))
  expect between(a, c).size <= between(a, b).size + between(b, c).size
}

test "only the bytes that differ are stored" {
  blank = state_of(7, [])
  expect between(blank, blank).size == 0
  expect between(blank, state_of(7, [(9, 6), (15, 0), (2047, 4)])).bytes()
    == [1, 0b1000_0010, 1, 7, 255, 0b1000_0000, 3]
  expect between(blank, state_of(8, [])).size == max_size
}

test "every pattern of differing bytes in a group comes back" {
  mask = each(0..256)
  var changed = state_of(0, [])
  for index in 0..8 {
    changed[memory.size - 8 + index] = u8(((mask >> index) & 1) * (index + 1))
  }

  expect applied(between(state_of(0, []), changed), state_of(0, [])) == changed
}

// The format as it's described, a byte at a time.
fn plain_between(a: Memory, b: Memory) -> List<u8> {
  var bytes = List<u8>()
  for group in 0..groups {
    flips = List.filled_by(8, index => a[8 * group + index] ^ b[8 * group + index])
    var mask: u8 = 0
    for index, byte in flips { mask |= u8(Int(byte != 0)) << index }
    if mask != 0 { bytes += [u8(group), mask] + flips.filter(byte => byte != 0) }
  }

  bytes
}

test "a delta has the bytes that it would if it were made one at a time" (writes: Writes) {
  (a, b) = (state_of(0, []), state_of(each(0, 1), writes))
  expect between(a, b).bytes() == plain_between(a, b)
}
