// Produces any frame of a run by replaying from the nearest snapshot, and decides which snapshots
// to take, thin and discard. It only ever borrows the inputs, so it can't lose any.
import ./buttons { Buttons }
import ./chain { Chain }
import ./inputs { Inputs, slack }
import ./lag { Lag }
import ./machine { Machine, fresh, max_frames }
import ./movie { Splice }
import ./replay

// This many bytes of allowance buy one more frame of density. The game's links average under 100
// bytes, and a run of a million frames wants about 12 snapshots for each frame of density.
const bytes_per_density = 1024

// How many frames' inputs are unpacked at a time, and how many more let the last turn finish.
const piece_size = 4096
const longest_turn = 32

pub type Timeline {
  pub readonly chain: Chain,
  pub readonly frames_played: Int = 0,
  // Frames are taken in slots of this many, each of which gets at most one snapshot. A wide slot
  // lets that be at the end of a turn, from where it's quick to play on.
  slot_size: Size,
  piece: [Buttons; piece_size + longest_turn + slack] = [0; piece_size + longest_turn + slack],
} where slot_size > 0
  claim every method { @chain.allowance() == (old self).chain.allowance() }

pub fn Timeline.new(allowance: Size, slot_size: Size = 1) -> Timeline {
  require slot_size > 0
  claim result.chain.snapshots == [Machine {}] and result.chain.allowance() == allowance

  Timeline { chain: Chain.new(allowance), slot_size }
}

// Whether the console is just as a fresh run of these inputs leaves it, at its frame.
pub spec fn is_fresh(console: Machine, inputs: [Buttons]) -> Bool {
  console.frame() <= inputs.size and console == fresh(inputs, console.frame())
}

pub spec fn Timeline.fits(self, inputs: [Buttons]) -> Bool {
  every snapshot in @chain.snapshots { is_fresh(snapshot, inputs) }
}

// Every frame within `density` of the cursor deserves a snapshot, every second frame within twice
// that, every fourth within four times that, and so on. The frames are round numbers in binary, so
// those that a distant cursor wants are among those that a nearer one has already taken.
fn deserves_snapshot(frame: Size, cursor: Size, density: Size) -> Bool {
  frame == 0 or ((frame - cursor).abs() >> frame.trailing_zeros()) < density
}

// The first frame after this one that deserves a snapshot, before `end`.
fn next_deserving(frame: Size, end: Size, cursor: Size, density: Size) -> Size? {
  require density > 0

  // If a frame isn't round enough, nor are those between it and the next rounder one.
  var next = frame + 1
  while next < end {
    if deserves_snapshot(next, cursor, density) { return next }
    next += 1 << next.trailing_zeros()
  }

  none
}

fn Timeline.full_density(self) -> Size { max(@chain.allowance() / bytes_per_density, 1) }

// Returns the console at this frame. The input at index 0 is held during frame 1.
pub fn Timeline.machine_at(edit self, inputs: Inputs, frame: Size, cursor: Size) -> Machine {
  require frame <= inputs.size
  tested claim result.frame() == frame and is_fresh(result, inputs.list())

  var no_lag = Lag.new(frame + 1)
  @play_to(inputs, frame, cursor, edit no_lag)
}

// Which of these frames ignored input.
pub fn Timeline.find_lag(edit self, inputs: Inputs, first: Size, last: Size, cursor: Size) -> Lag {
  require first <= last <= inputs.size

  var found = Lag.new(first)
  _ = @play_to(inputs, last, cursor, edit found)
  found
}

// Returns the console at the frame `last`, and takes the snapshots that are due on the way. It
// starts early enough to pass every frame that `found` collects.
fn Timeline.play_to(
  edit self,
  inputs: Inputs,
  last: Size,
  cursor: Size,
  edit found: Lag,
) -> Machine {
  require last <= inputs.size

  @chain.seek(min(found.first, last))
  var console = copy @chain.current
  if console.ignored_input() { found.add(console.frame(), console.frame()) }
  while console.frame() < last {
    due = next_deserving(@slot(console.frame()), @slot(last) + 1, @slot(cursor), @full_density())
    wanted = if due is some(slot) { slot * @slot_size } else { last }
    slot_end = wanted + @slot_size - 1
    @replay(edit console, inputs, wanted, min(slot_end, last), edit found)

    is_settled = console.frame() == slot_end or replay.is_between_turns(console)
    if due is not none and is_settled and not @chain.add(console) {
      @thin(cursor)
      _ = @chain.add(console)  // An allowance can be too small for even one snapshot.
    }
  }

  console
}

fn Timeline.slot(self, frame: Size) -> Size { frame / @slot_size }

// Plays to the frame `wanted`, and on to the end of its turn if that's no later than `limit`.
fn Timeline.replay(
  edit self,
  edit console: Machine,
  inputs: Inputs,
  wanted: Size,
  limit: Size,
  edit found: Lag,
) {
  while console.frame() < wanted {
    start = console.frame()
    needed = min(wanted - start, piece_size)
    available = min(limit - start, needed + longest_turn)
    inputs.unpack(start, available, edit @piece)
    replay.play(edit console, @piece[..available], needed, edit found)
    @frames_played += console.frame() - start
  }
}

// Lowers the density until a quarter of the allowance is free, so that this is seldom needed.
fn Timeline.thin(edit self, cursor: Size) {
  claim every kept in @chain.snapshots { (old @chain.snapshots).has(kept) }

  slot_size = @slot_size
  var density = @full_density()
  loop {
    @chain.retain(frame => deserves_snapshot(frame / slot_size, cursor / slot_size, density))
    if @chain.used() <= @chain.allowance() / 4 * 3 { return }
    density = density * 3 / 4
  }
}

// Discards the snapshots that could depend on a change of inputs. They start at the first frame
// that has different buttons and reads the pad, or that's no longer in the run.
pub fn Timeline.follow_edit(edit self, before: Inputs, after: Inputs) {
  @follow_change(before, 0, after.size, from => before.matching(from, after, from))
}

// The same, for a splice that's about to be made.
pub fn Timeline.follow_splice(edit self, before: Inputs, splice: Splice) {
  claim keeps_up_to(old self, self, splice.start)

  new_size = before.size - splice.count + splice.inputs.size
  @follow_change(before, splice.start, new_size, from => matching_splice(before, splice, from))
}

// How many inputs, from this index on, would be the same after the splice.
fn matching_splice(before: Inputs, splice: Splice, from: Size) -> Size {
  added_end = splice.start + splice.inputs.size
  var at = from
  while at < added_end {
    was = before.between(at, min(min(at + 256, added_end), before.size))
    same = was.common_prefix(splice.inputs[at - splice.start..]).size
    at += same
    if same < was.size or at == before.size { return at - from }
  }

  if splice.inputs.size == splice.count { return before.size - from }
  at - from + before.matching(at, before, at - splice.inputs.size + splice.count)
}

// The inputs before `start` are unchanged, and `matching` says how many more are from an index on.
fn Timeline.follow_change(
  edit self,
  before: Inputs,
  start: Size,
  new_size: Size,
  matching: fn(Size) -> Size,
) {
  claim keeps_up_to(old self, self, start)

  if @chain.count() == 0 { return }

  var settled = start, console = Machine {}
  loop {
    invariant @chain.snapshots == old @chain.snapshots and settled >= start

    settled += matching(settled)
    @chain.seek(settled)
    if @chain.is_at_last() or settled == new_size { break }

    if @chain.current.frame() > console.frame() { console = copy @chain.current }
    var no_lag = Lag.new(settled + 2)
    @replay(edit console, before, settled + 1, settled + 1, edit no_lag)
    if not console.ignored_input() { break }
    settled += 1
  }

  @chain.discard_after(settled)
}

// Every snapshot of this frame or an earlier one is still there.
pub spec fn keeps_up_to(before: Timeline, after: Timeline, frame: Int) -> Bool {
  every snapshot in before.chain.snapshots {
    snapshot.frame() > frame or after.chain.snapshots.has(snapshot)
  }
}

// Whether this frame is in both runs, and each frame so far has the same buttons or ignores them.
pub spec fn is_unaffected(frame: Int, before: [Buttons], after: [Buttons]) -> Bool {
  0 <= frame <= min(before.size, after.size) and every at in 0..frame {
    before[at] == after[at] or (at < max_frames and fresh(before, at + 1).ignored_input())
  }
}

// So it is safe to keep the snapshots of such frames.
pub proof fn unaffected_frames_are_equal(frame: Int, before: [Buttons], after: [Buttons]) {
  require frame <= max_frames, is_unaffected(frame, before, after)
  claim fresh(after, frame) == fresh(before, frame)

  if frame > 0 {
    unaffected_frames_are_equal(frame - 1, before, after)

    // If the buttons differ here, the frame ignores them.
    machine.marked_frames_ignore_buttons(
      fresh(before, frame - 1),
      before[frame - 1],
      after[frame - 1],
    )
  }
}

pub fn Timeline.snapshot_frames(edit self) -> List<Size> {
  claim @chain.snapshots == old @chain.snapshots

  @chain.frames()
}
