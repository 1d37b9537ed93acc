// Snapshots of the console, in order of frame, within a fixed allowance of memory.
//
// Only one snapshot, `current`, is whole. Each of the others is reached by a *link*, which is the
// delta between two neighbors. XOR is its own inverse, so the same link leads forward and back.
// The first snapshot is the console at power-on, and takes no room.
import ./delta
import ./gap_buffer { GapBuffer, header_size }
import ./machine { Machine }

pub type Chain {
  links: GapBuffer,  // Its gap is at `current`.
  pub readonly current: Machine = Machine {},
  pub readonly snapshots: ProofOnly<List<Machine>> = proof_only([Machine {}]),
}
  claim @snapshots.size == @links.items.size + 1
  claim @snapshots[0] == Machine {} and @snapshots[@links.position] == @current
  claim every i in 0..@links.items.size {
    delta.joins(@links.items[i], @snapshots[i].state, @snapshots[i + 1].state)
  }

  claim every j in 0..@snapshots.size {
    every i in 0..j { @snapshots[i].frame() < @snapshots[j].frame() }
  }

  claim every method { @allowance() == (old self).allowance() }

pub fn Chain.new(allowance: Size) -> Chain {
  claim result.allowance() == allowance and result.snapshots == [Machine {}]

  Chain { links: GapBuffer.new(allowance) }
}

pub fn Chain.allowance(self) -> Size { @links.capacity() }
pub fn Chain.used(self) -> Size { @links.capacity() - @links.free() }

// Not counting the snapshot at power-on.
pub fn Chain.count(self) -> Size { @links.count }

pub fn Chain.is_at_last(self) -> Bool {
  claim result == every kept in @snapshots { kept.frame() <= @current.frame() }

  @links.is_at_end()
}

// Makes `current` the last snapshot that's at or before this frame.
pub fn Chain.seek(edit self, frame: Size) {
  claim @snapshots == old @snapshots and @snapshots.has(@current) and @current.frame() <= frame
  claim every kept in @snapshots { kept.frame() <= @current.frame() or kept.frame() > frame }

  while @current.frame() < frame and not @links.is_at_end() { @step_forward() }

  while @current.frame() > frame { @step_back() }
}

// Looks back from `current` for a snapshot that passes the test, and gives power-on if none does.
pub fn Chain.look_back(self, is_wanted: fn(Machine) -> Bool) -> Machine {
  claim @snapshots.has(result)
  claim if is_wanted(result) returns false { result == Machine {} }

  var console = copy @current, links = @links.earlier()
  while not is_wanted(console) {
    invariant links.items.size <= @links.position and console == @snapshots[links.items.size]
    invariant links.items == @links.items[..links.items.size]

    link = links.next() else break
    follow(link, edit console, proof_only(@snapshots[links.items.size]))
  }

  console
}

// Adds a snapshot, unless there's one of that frame already. Returns false if there's no room.
pub fn Chain.add(edit self, snapshot: Machine) -> Bool {
  claim every kept in @snapshots { (old @snapshots).has(kept) or kept == snapshot }

  @seek(snapshot.frame())
  if @current.frame() == snapshot.frame() { return true }

  inward = delta.between(@current.state, snapshot.state)
  room = @links.free() - header_size - inward.bytes().size
  spec at = @links.position + 1
  if @links.is_at_end() {
    if room < 0 { return false }
  } else {
    // The link to the next snapshot has to start from the new one.
    onward = delta.between(snapshot.state, @next().state)
    if room + @links.next().size < onward.bytes().size { return false }
    @links.remove_next()
    @links.insert(onward.bytes())
  }

  @links.insert(inward.bytes())
  @links.advance()
  @current = snapshot
  @snapshots = proof_only(@snapshots[..at] + [snapshot] + @snapshots[at..])
  true
}

pub fn Chain.discard_after(edit self, frame: Size) {
  claim every kept in @snapshots { (old @snapshots).has(kept) and kept.frame() <= frame }
  claim every kept in old @snapshots { @snapshots.has(kept) or kept.frame() > frame }

  @seek(frame)
  spec (links, position) = (@links.items, @links.position)
  while not @links.is_at_end() {
    invariant @links.position == position and @links.items[..position] == links[..position]

    @links.remove_next()
  }

  @snapshots = proof_only(@snapshots[..position + 1])
}

// Keeps just the snapshots whose frames pass the test.
pub fn Chain.retain(edit self, is_kept: fn(Size) -> Bool) {
  claim every kept in @snapshots { (old @snapshots).has(kept) }

  @seek(0)
  while not @links.is_at_end() {
    @step_forward()
    if not is_kept(@current.frame()) { @remove_current() }
  }
}

// The frames that have snapshots, apart from power-on.
pub fn Chain.frames(edit self) -> List<Size> {
  claim @snapshots == old @snapshots

  @seek(0)
  var frames = List<Size>()
  while not @links.is_at_end() {
    @step_forward()
    frames.push(@current.frame())
  }

  frames
}

fn Chain.next(self) -> Machine {
  proved require @links.position < @links.items.size
  claim result == @snapshots[@links.position + 1]

  var next = copy @current
  follow(@links.next(), edit next, proof_only(@snapshots[@links.position + 1]))
  next
}

fn Chain.step_forward(edit self) {
  proved require @links.position < @links.items.size
  claim @snapshots == old @snapshots and @links.position == old @links.position + 1

  follow(@links.next(), edit @current, proof_only(@snapshots[@links.position + 1]))
  @links.advance()
}

fn Chain.step_back(edit self) {
  proved require @links.position > 0
  claim @snapshots == old @snapshots and @links.position == old @links.position - 1

  @links.retreat()
  follow(@links.next(), edit @current, proof_only(@snapshots[@links.position]))
}

// Steps back, and joins the links on either side of the snapshot that it has left. This needs no
// spare room, because the joined link is never larger than the two.
fn Chain.remove_current(edit self) {
  proved require @links.position > 0
  claim @snapshots == (old @snapshots).without(old @links.position)

  spec at = @links.position
  if @links.is_at_end() {
    @step_back()
    @links.remove_next()
  } else {
    next = @next()
    @step_back()
    @links.remove_next()
    @links.remove_next()
    @links.insert(delta.between(@current.state, next.state).bytes())
  }

  @snapshots = proof_only(@snapshots.without(at))
}

// Takes the console from one end of a link to the other.
fn follow(link: [u8], edit console: Machine, far_end: ProofOnly<Machine>) {
  proved require delta.joins(link, console.state, far_end.state)
    or delta.joins(link, far_end.state, console.state)
  claim console == far_end

  delta.apply(link, edit console.state)
}
