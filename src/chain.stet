// Snapshots of the console, in order of frame, in one block of memory that never grows.
//
// Only one snapshot, `current`, is whole. Each of the others is reached by a *link*, which is the
// delta between two neighbors. The first snapshot is the console at power-on, and takes no room.
//
//     | links before current ->      free      <- links after current |
//     0                     behind           ahead             arena.size
//
// A link's size is on the side that faces the gap. XOR is its own inverse, so a step in either
// direction applies one link and moves it across. Work near `current` moves nothing else.
import ./delta { Delta }
import ./machine { Machine }

const header_size = 2

pub type Chain {
  arena: List<u8>,
  behind: Size,
  ahead: Size,
  pub readonly current: Machine,
  pub readonly count: Size,  // Not counting the one at power-on.
} where behind <= ahead <= arena.size

pub fn Chain.new(allowance: Size) -> Chain {
  arena = List.filled(allowance, u8(0))
  Chain { arena, behind: 0, ahead: allowance, current: Machine {}, count: 0 }
}

pub fn Chain.allowance(self) -> Size { @arena.size }
pub fn Chain.used(self) -> Size { @arena.size - (@ahead - @behind) }
pub fn Chain.is_at_last(self) -> Bool { @ahead == @arena.size }

// Makes `current` the last snapshot that's at or before this frame.
pub fn Chain.seek(edit self, frame: Size) {
  while @current.frame() < frame and not @is_at_last() { @step_forward() }
  while @current.frame() > frame { @step_back() }
}

// Adds a snapshot, unless there's one of that frame already. Returns false if there's no room.
pub fn Chain.add(edit self, snapshot: Machine) -> Bool {
  @seek(snapshot.frame())
  if @current.frame() == snapshot.frame() { return true }

  inward = delta.between(@current.state, snapshot.state)
  room = @ahead - @behind - header_size - inward.bytes().size
  if @is_at_last() {
    if room < 0 { return false }
  } else {
    // The link to the next snapshot has to start from the new one.
    var next = copy @current
    delta.apply(@next_link(), edit next.state)
    onward = delta.between(snapshot.state, next.state)
    if room + @next_link().size < onward.bytes().size { return false }
    @ahead += header_size + @next_link().size
    @push_ahead(onward)
  }

  @push_behind(inward)
  @current = snapshot
  @count += 1
  true
}

pub fn Chain.discard_after(edit self, frame: Size) {
  @seek(frame)
  while not @is_at_last() {
    @ahead += header_size + @next_link().size
    @count -= 1
  }
}

// Keeps just the snapshots whose frames pass the test. This needs no spare room, because a link
// that skips snapshots is never larger than the links that it replaces.
pub fn Chain.retain(edit self, is_kept: fn(Size) -> Bool) {
  @seek(0)
  var next = copy @current
  while not @is_at_last() {
    delta.apply(@next_link(), edit next.state)
    @ahead += header_size + @next_link().size
    if is_kept(next.frame()) {
      @push_behind(delta.between(@current.state, next.state))
      @current = next
    } else {
      @count -= 1
    }
  }
}

// The frames that have snapshots, apart from power-on.
pub fn Chain.frames(edit self) -> List<Size> {
  @seek(0)
  var frames = List<Size>()
  while not @is_at_last() {
    @step_forward()
    frames.push(@current.frame())
  }

  frames
}

fn Chain.next_link(self) -> [u8] { @arena[@ahead + header_size..][..@arena.load_le16(@ahead)] }

fn Chain.step_forward(edit self) {
  size = @arena.load_le16(@ahead)
  start = @ahead + header_size
  delta.apply(@arena[start..start + size], edit @current.state)
  @arena.copy_items(start, @behind, size)
  @arena.store_le16(@behind + size, size)
  @ahead += header_size + size
  @behind += header_size + size
}

fn Chain.step_back(edit self) {
  size = @arena.load_le16(@behind - header_size)
  start = @behind - header_size - size
  delta.apply(@arena[start..start + size], edit @current.state)
  @arena.copy_items(start, @ahead - size, size)
  @behind = start
  @ahead -= header_size + size
  @arena.store_le16(@ahead, size)
}

fn Chain.push_behind(edit self, link: Delta) {
  start = @behind
  size = link.bytes().size
  @behind += size + header_size
  @arena[start..start + size].copy_from(link.bytes())
  @arena.store_le16(start + size, u16(size))
}

fn Chain.push_ahead(edit self, link: Delta) {
  end = @ahead
  size = link.bytes().size
  @ahead -= size + header_size
  @arena[end - size..end].copy_from(link.bytes())
  @arena.store_le16(@ahead, u16(size))
}
