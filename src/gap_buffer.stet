// A list of byte strings in one block of memory that never grows. It's read and changed only at
// its gap, so that work in one place moves nothing else.
//
//     | items before the gap ->      free      <- items after the gap |
//     0                      behind           ahead          arena.size
//
// Each item has its size on the side that faces the gap.

pub const header_size = 2

pub type GapBuffer {
  arena: List<u8>,
  behind: Size = 0,
  ahead: Size,
  pub readonly count: Size = 0,
  pub readonly items: ProofOnly<List<List<u8>>> = proof_only([]),
  pub readonly position: ProofOnly<Int> = proof_only(0),  // How many items are before the gap.
} where behind <= ahead <= arena.size
  claim 0 <= @position <= @items.size and @count == @items.size
  claim holds_behind(@arena[..@behind], @items[..@position])
  claim holds_ahead(@arena[@ahead..], @items[@position..])
  claim every method { @capacity() == (old self).capacity() }

pub fn GapBuffer.new(capacity: Size) -> GapBuffer {
  claim result.capacity() == capacity and result.items.size == 0

  GapBuffer { arena: List.filled(capacity, u8(0)), ahead: capacity }
}

pub fn GapBuffer.capacity(self) -> Size { @arena.size }
pub fn GapBuffer.free(self) -> Size { @ahead - @behind }

pub fn GapBuffer.is_at_end(self) -> Bool {
  claim result == (@position == @items.size)

  @ahead == @arena.size
}

// The item just after the gap.
pub fn GapBuffer.next(self) -> [u8] {
  proved require @position < @items.size
  claim result == @items[@position]

  start = @ahead + header_size
  @arena[start..start + @arena.load_le16(@ahead)]
}

// Gives out the items before the gap from last to first, and moves nothing.
pub type Earlier { bytes: [u8], pub readonly items: ProofOnly<List<List<u8>>> }
  claim holds_behind(@bytes, @items)

pub fn GapBuffer.earlier(self) -> Earlier {
  claim result.items == @items[..@position]

  Earlier { bytes: @arena[..@behind], items: proof_only(@items[..@position]) }
}

pub fn Earlier.next(edit self) -> [u8]? {
  claim if result is some(item) { @items + [item] == old @items } else { (old @items).is_empty() }

  bytes = @bytes
  if bytes.is_empty() { return none }
  end = bytes.size - header_size
  start = end - bytes.load_le16(end)
  @bytes = bytes[..start]
  @items = proof_only(@items[..@items.size - 1])
  bytes[start..end]
}

// Moves the gap past the next item.
pub fn GapBuffer.advance(edit self) {
  proved require @position < @items.size
  claim @items == old @items and @position == old @position + 1

  size = @arena.load_le16(@ahead)
  (from, to) = (@ahead + header_size, @behind)
  @arena.copy_items(from, to, size)
  @arena.store_le16(to + size, size)
  @ahead += header_size + size
  @behind += header_size + size
  @position = proof_only(@position + 1)
}

// Moves the gap back, so that the item before it becomes the next.
pub fn GapBuffer.retreat(edit self) {
  proved require @position > 0
  claim @items == old @items and @position == old @position - 1

  size = @arena.load_le16(@behind - header_size)
  (from, to) = (@behind - header_size - size, @ahead - size)
  @arena.copy_items(from, to, size)
  @arena.store_le16(to - header_size, size)
  @behind = from
  @ahead = to - header_size
  @position = proof_only(@position - 1)
}

// Adds an item just after the gap.
pub fn GapBuffer.insert(edit self, item: [u8]) {
  require item.size <= 0xffff and header_size + item.size <= @free()
  claim @items == (old @items)[..@position] + [item] + (old @items)[@position..]
  claim @position == old @position

  end = @ahead
  @ahead -= header_size + item.size
  @arena[end - item.size..end].copy_from(item)
  @arena.store_le16(@ahead, u16(item.size))
  @count += 1
  @items = proof_only(@items[..@position] + [item] + @items[@position..])
}

pub fn GapBuffer.remove_next(edit self) {
  proved require @position < @items.size
  claim @items == (old @items).without(@position) and @position == old @position

  @ahead += header_size + @arena.load_le16(@ahead)
  @count -= 1
  @items = proof_only(@items.without(@position))
}

spec fn holds_behind(bytes: [u8], items: [List<u8>]) -> Bool {
  last = items.last() else return bytes.is_empty()
  end = bytes.size - header_size
  last.size <= end
    and bytes.load_le16(end) == last.size
    and bytes[end - last.size..end] == last
    and holds_behind(bytes[..end - last.size], items[..items.size - 1])
}

spec fn holds_ahead(bytes: [u8], items: [List<u8>]) -> Bool {
  first = items.first() else return bytes.is_empty()
  end = header_size + first.size
  end <= bytes.size
    and bytes.load_le16(0) == first.size
    and bytes[header_size..end] == first
    and holds_ahead(bytes[end..], items[1..])
}
