// Lemmas about masks, and about deltas that are joined end to end.
part of delta

proof fn appended(first: [u8], second: [u8], at: Int) {
  require is_whole(first), is_whole(second)
  claim is_whole(first + second)
  claim flip(first + second, at) == flip(first, at) ^ flip(second, at)

  if first is [_, mask, ..] {
    end = 2 + mask.count_ones()
    appended(first[end..], second, at)
    prove first_flip(first + second, at) == first_flip(first, at)
    regrouped(first_flip(first, at), flip(first[end..], at), flip(second, at))
  }
}

proof fn regrouped(a: u8, b: u8, c: u8) { claim (a ^ b) ^ c == a ^ (b ^ c) }

proof fn bytes_of_difference(a: Memory, b: Memory, group: Int) {
  require 0 <= group < groups
  claim every at in 8 * group..8 * group + 8 {
    byte_of(a.load_le64(8 * group) ^ b.load_le64(8 * group), at % 8) == a[at] ^ b[at]
  }
}

proof fn adding_top_bit(mask: u8, top: Int) {
  require 0 <= top < 8, (Int(mask) >> top) == 0
  claim not has_bit(mask, top)
  claim has_bit(mask | (u8(1) << top), top)
    and rank(mask | (u8(1) << top), top) == mask.count_ones()
  claim (mask | (u8(1) << top)).count_ones() == mask.count_ones() + 1
  claim every index in 0..8 {
    if index < top {
      has_bit(mask | (u8(1) << top), index) == has_bit(mask, index)
        and rank(mask | (u8(1) << top), index) == rank(mask, index)
    }
  }
}

proof fn clearing_low_bit(mask: u8) {
  require mask != 0
  claim mask.trailing_zeros() < 8
  claim has_bit(mask, mask.trailing_zeros()) and rank(mask, mask.trailing_zeros()) == 0
  claim (mask & (mask - 1)).count_ones() == mask.count_ones() - 1
  claim every index in 0..8 {
    has_bit(mask & (mask - 1), index) == (has_bit(mask, index) and index != mask.trailing_zeros())
      and if has_bit(mask & (mask - 1), index) {
        rank(mask & (mask - 1), index) == rank(mask, index) - 1
      }
  }
}
