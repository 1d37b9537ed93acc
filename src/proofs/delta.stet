// Lemmas about masks, and about deltas that are joined end to end.
part of delta

proof fn appended(first: [u8], second: [u8], at: Int) {
  require is_whole(first), is_whole(second)
  claim is_whole(first + second)
  claim flip(first + second, at) == flip(first, at) ^ flip(second, at)

  if first is [_, mask, ..] {
    end = 2 + mask.count_ones()
    appended(first[end..], second, at)
    prove first_flip(first + second, at) == first_flip(first, at)
    regrouped(first_flip(first, at), flip(first[end..], at), flip(second, at))
  }
}

proof fn regrouped(a: u8, b: u8, c: u8) { claim (a ^ b) ^ c == a ^ (b ^ c) }

proof fn bytes_of_difference(a: Memory, b: Memory, group: Int) {
  require 0 <= group < groups
  claim every at in 8 * group..8 * group + 8 {
    byte_of(a.load_le64(8 * group) ^ b.load_le64(8 * group), at % 8) == a[at] ^ b[at]
  }
}

// Whether these bytes are a delta between the first `count` groups of the two states.
spec fn joins_groups(bytes: [u8], a: Memory, b: Memory, count: Int) -> Bool {
  is_whole(bytes) and every at in 0..memory.size {
    flip(bytes, at) == if at < 8 * count { a[at] ^ b[at] } else { 0 }
  }
}

proof fn passing_equal_groups(bytes: [u8], a: Memory, b: Memory, from: Int, to: Int) {
  require 0 <= from <= to <= groups, joins_groups(bytes, a, b, from)
  require every group in from..to { difference(a, b, group) == 0 }
  claim joins_groups(bytes, a, b, to)

  if from < to {
    passing_equal_groups(bytes, a, b, from, to - 1)
    bytes_of_difference(a, b, to - 1)
  }
}

proof fn adding_group(done: [u8], added: [u8], a: Memory, b: Memory, group: Int) {
  require 0 <= group < groups, joins_groups(done, a, b, group), is_whole(added)
  require every at in 0..memory.size {
    flip(added, at) == if at / 8 == group { byte_of(difference(a, b, group), at % 8) } else { 0 }
  }

  claim joins_groups(done + added, a, b, group + 1)

  appended(done, added, 0)
  prove every at in 0..memory.size {
    flip(done + added, at) == flip(done, at) ^ flip(added, at)
  } by {
    appended(done, added, at)
  }
}

proof fn ranks_fit(mask: u8) {
  claim every index in 0..8 {
    if has_bit(mask, index) { 0 <= rank(mask, index) < mask.count_ones() }
  }
}

proof fn shuffles_follow_ranks(mask: u8) {
  claim every index in 0..8 {
    if has_bit(mask, index) {
      unpackings[mask][index] == rank(mask, index) and packings[mask][rank(mask, index)] == index
    } else {
      unpackings[mask][index] == 8
    }
  }
}
