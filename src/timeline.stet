// Produces any frame of a run by replaying from the nearest snapshot, and decides which snapshots
// to take, thin and discard. It only ever borrows the inputs, so it can't lose any.
import ./buttons { Buttons }
import ./chain { Chain }
import ./inputs { Inputs, is_match, slack }
import ./lag { Lag }
import ./machine { Machine, fresh, is_fresh, max_frames }
import ./movie { Splice, spliced }
import ./replay { is_exact }

// This many bytes of allowance buy one more frame of density. The game's links average under 100
// bytes, and a run of a million frames wants about 12 snapshots for each frame of density.
const bytes_per_density = 1024

// How many frames' inputs are unpacked at a time, and how many more let the last turn finish.
const piece_size = 4096
const longest_turn = 32

// Which snapshots a timeline takes. The defaults suit a player who moves a frame at a time.
pub data Policy {
  // Frames are taken in slots of this many, each of which gets at most one snapshot. A wide slot
  // lets that be at the end of a turn, from where it's quick to play on.
  slot_size: SlotSize = 1,
  // Whether snapshots follow a walk of listings as they do the cursor, so that it can look back.
  follows_listings: Bool = false,
}

pub type SlotSize = Size where it > 0

pub type Timeline {
  pub readonly chain: Chain,
  pub readonly frames_played: Int = 0,
  policy: Policy,
  // A console from just before the latest listing that had to replay. The next can play on from
  // it, even if the allowance has no room for a snapshot.
  bookmark: Machine = Machine {},
  piece: [Buttons; piece_size + longest_turn + slack] = [0; piece_size + longest_turn + slack],
}
  claim every method { @chain.allowance() == (old self).chain.allowance() }

pub fn Timeline.new(allowance: Size, policy: Policy = Policy {}) -> Timeline {
  claim result.chain.snapshots == [Machine {}] and result.chain.allowance() == allowance

  Timeline { chain: Chain.new(allowance), policy }
}

// Whether every snapshot, and the bookmark, is that of a fresh run of these inputs.
pub spec fn Timeline.fits(self, inputs: [Buttons]) -> Bool {
  is_fresh(@bookmark, inputs) and every snapshot in @chain.snapshots { is_fresh(snapshot, inputs) }
}

// Every frame within `density` of the cursor deserves a snapshot, every second frame within twice
// that, every fourth within four times that, and so on. The frames are round numbers in binary, so
// those that a distant cursor wants are among those that a nearer one has already taken.
fn deserves_snapshot(frame: Size, cursor: Size, density: Size) -> Bool {
  frame == 0 or ((frame - cursor).abs() >> frame.trailing_zeros()) < density
}

// The first frame after this one that deserves a snapshot, before `end`.
fn next_deserving(frame: Size, end: Size, cursor: Size, density: Size) -> Size? {
  require density > 0
  claim if result is some(found) { frame < found < end }

  // If a frame isn't round enough, nor are those between it and the next rounder one.
  var next = frame + 1
  while next < end {
    if deserves_snapshot(next, cursor, density) { return next }
    next += 1 << next.trailing_zeros()
  }

  none
}

fn Timeline.full_density(self) -> Size { max(@chain.allowance() / bytes_per_density, 1) }

// The frames that snapshots gather round. Those near the cursor are kept, even while new ones are
// taken for somewhere else.
data Focus { cursor: Size, gathering: Size }

fn Focus.on(cursor: Size) -> Focus { Focus { cursor, gathering: cursor } }

// A replay goes to the frame `wanted`, and on to the end of that turn, but never past `limit`.
data Stop { wanted: Size, limit: Size }

fn Stop.at(frame: Size) -> Stop { Stop { wanted: frame, limit: frame } }

// Returns the console at this frame. The input at index 0 is held during frame 1.
pub fn Timeline.machine_at(edit self, inputs: Inputs, frame: Size, cursor: Size) -> Machine {
  require frame <= inputs.size
  proved require if is_exact() { @fits(inputs.frames()) }
  claim if is_exact() {
    @fits(inputs.frames()) and result == fresh(inputs.frames(), frame)
  }

  @chain.seek(frame)
  var console = copy @chain.current, no_lag = Lag.unwanted()
  @play_to(edit console, inputs, Stop.at(frame), Focus.on(cursor), edit no_lag)
  console
}

// Which of these frames ignored input.
pub fn Timeline.find_lag(edit self, inputs: Inputs, first: Size, last: Size, cursor: Size) -> Lag {
  require first <= last <= inputs.size
  proved require if is_exact() { @fits(inputs.frames()) }
  claim result.first == first
  claim if is_exact() {
    @fits(inputs.frames()) and result.matches(inputs.frames(), last)
  }

  @chain.seek(first)
  focus = @listing_focus(first, cursor)
  var console = copy @listing_start(first)
  @move_bookmark(edit console, inputs, first, focus)

  var found = Lag.new(first)
  if console.ignored_input() { found.add(console.frame(), console.frame()) }
  @play_to(edit console, inputs, Stop.at(last), focus, edit found)
  found
}

// A listing is a step of a walk if the bookmark, on either side of it, is as near as the snapshot
// before it. The chain has to be at that snapshot.
fn Timeline.listing_focus(self, first: Size, cursor: Size) -> Focus {
  is_walking = (first - @bookmark.frame()).abs() <= first - @chain.current.frame()
  Focus { cursor, gathering: if is_walking and @policy.follows_listings { first } else { cursor } }
}

// The chain's current snapshot, or the bookmark if that's on the way from there.
fn Timeline.listing_start(self, first: Size) -> read Machine {
  if @chain.current.frame() <= @bookmark.frame() <= first { @bookmark } else { @chain.current }
}

// Plays on to the slot before a listing, where there's time to finish a turn, and leaves the
// bookmark there. It does nothing if the console has got that far already.
fn Timeline.move_bookmark(
  edit self,
  edit console: Machine,
  inputs: Inputs,
  first: Size,
  focus: Focus,
) {
  spec run = inputs.frames()
  require first <= inputs.size
  proved require if is_exact() {
    @fits(run) and is_fresh(console, run) and console.frame() <= first
  }

  claim if is_exact() {
    @fits(run) and is_fresh(console, run) and console.frame() <= first
  }

  slot_before = (@slot(first) - 1) * @policy.slot_size
  if console.frame() >= slot_before { return }
  var no_lag = Lag.unwanted()
  @play_to(edit console, inputs, Stop { wanted: slot_before, limit: first - 1 }, focus, edit no_lag)
  @bookmark = console
}

// Replays, and on the way takes the snapshots that the focus wants.
fn Timeline.play_to(
  edit self,
  edit console: Machine,
  inputs: Inputs,
  stop: Stop,
  focus: Focus,
  edit found: Lag,
) {
  spec run = inputs.frames()
  require stop.wanted <= stop.limit <= inputs.size
  proved require if is_exact() {
    @is_replaying(run, console, found) and console.frame() <= stop.limit
  }

  claim found.first == old found.first
  claim if is_exact() {
    @is_replaying(run, console, found) and stop.wanted <= console.frame() <= stop.limit
  }

  while console.frame() < stop.wanted {
    invariant if is_exact() {
      @is_replaying(run, console, found) and console.frame() <= stop.limit
    }

    end = @slot(stop.wanted) + 1
    due = next_deserving(@slot(console.frame()), end, @slot(focus.gathering), @full_density())
    wanted = if due is some(slot) { slot * @policy.slot_size } else { stop.wanted }
    slot_end = wanted + @policy.slot_size - 1
    @replay(edit console, inputs, Stop { wanted, limit: min(slot_end, stop.limit) }, edit found)

    is_settled = console.frame() == slot_end or replay.is_between_turns(console)
    if due is not none and is_settled and not @chain.add(console) {
      @thin(focus)
      _ = @chain.add(console)  // An allowance can be too small for even one snapshot.
    }
  }
}

// Whether the snapshots, the console and the lag so far are all those of a fresh run.
spec fn Timeline.is_replaying(self, run: [Buttons], console: Machine, found: Lag) -> Bool {
  @fits(run) and is_fresh(console, run) and found.matches(run, console.frame())
}

fn Timeline.slot(self, frame: Size) -> Size { frame / @policy.slot_size }

// Takes no snapshots.
fn Timeline.replay(edit self, edit console: Machine, inputs: Inputs, stop: Stop, edit found: Lag) {
  spec run = inputs.frames()
  proved require stop.wanted <= stop.limit
  proved require if is_exact() {
    @is_replaying(run, console, found) and console.frame() <= stop.limit
  }

  claim identical(@chain, old @chain) and found.first == old found.first
  claim if is_exact() {
    @is_replaying(run, console, found) and stop.wanted <= console.frame() <= stop.limit
  }

  while console.frame() < stop.wanted {
    start = console.frame()
    needed = min(stop.wanted - start, piece_size)
    available = min(stop.limit - start, needed + longest_turn)
    inputs.unpack(start, available, edit @piece)
    replay.play(edit console, @piece[..available], needed, edit found, proof_only(run))
    @frames_played += console.frame() - start
  }
}

// Lowers the density around the focus until a quarter of the allowance is free, so that this is
// seldom needed.
fn Timeline.thin(edit self, focus: Focus) {
  claim every kept in @chain.snapshots { (old @chain.snapshots).has(kept) }

  slot_size = @policy.slot_size
  var density = @full_density()
  loop {
    @chain.retain(frame => {
      deserves_snapshot(frame / slot_size, focus.cursor / slot_size, density)
        or deserves_snapshot(frame / slot_size, focus.gathering / slot_size, density)
    })

    if @chain.used() <= @chain.allowance() / 4 * 3 { return }
    density = density * 3 / 4
  }
}

// Discards the snapshots that could depend on a change of inputs. They start at the first frame
// that has different buttons and reads the pad, or that's no longer in the run.
pub fn Timeline.follow_edit(edit self, before: Inputs, after: Inputs) {
  proved require if is_exact() { @fits(before.frames()) }
  claim if is_exact() { @fits(after.frames()) }
  claim if is_exact() {
    keeps_just_unaffected(old self, self, before.frames(), after.frames())
  }

  @follow_change(
    before,
    proof_only(after.frames()),
    0,
    after.size,
    from => before.matching(from, after, from),
  )
}

// The same, for a splice that's about to be made.
pub fn Timeline.follow_splice(edit self, before: Inputs, splice: Splice) {
  spec after = spliced(before.frames(), splice)
  require splice.start + splice.count <= before.size
  proved require if is_exact() { @fits(before.frames()) }
  claim keeps_up_to(old self, self, splice.start)
  claim if is_exact() {
    @fits(after) and keeps_just_unaffected(old self, self, before.frames(), after)
  }

  new_size = before.size - splice.count + splice.inputs.size
  @follow_change(
    before,
    proof_only(after),
    splice.start,
    new_size,
    from => matching_splice(before, splice, from),
  )
}

// How many inputs, from this index on, would be the same after the splice.
fn matching_splice(before: Inputs, splice: Splice, from: Size) -> Size {
  spec after = spliced(before.frames(), splice)
  require splice.start + splice.count <= before.size
  claim if splice.start <= from <= min(before.size, after.size) {
    is_match(before.frames(), from, after, from, result)
  }

  added_end = splice.start + splice.inputs.size
  var at = from
  while at < added_end {
    invariant if splice.start <= from <= min(before.size, after.size) {
      at <= min(before.size, after.size)
        and every index in from..at { before.frames()[index] == after[index] }
    }

    was = before.between(at, min(min(at + 256, added_end), before.size))
    same = was.common_prefix(splice.inputs[at - splice.start..]).size
    at += same
    if same < was.size or at == before.size { return at - from }
  }

  if splice.inputs.size == splice.count { return before.size - from }
  at - from + before.matching(at, before, at - splice.inputs.size + splice.count)
}

// The inputs before `start` are unchanged, and `matching` says how many more are from an index on.
fn Timeline.follow_change(
  edit self,
  before: Inputs,
  after: ProofOnly<List<Buttons>>,
  start: Size,
  new_size: Size,
  matching: fn(Size) -> Size,
) {
  spec run = before.frames()
  proved require new_size == after.size and is_unaffected(start, run, after)
  proved require every from in start..min(before.size, new_size) + 1 {
    if matching(from) returns count { is_match(run, from, after, from, count) }
  }

  proved require if is_exact() { @fits(run) }
  claim keeps_up_to(old self, self, start)
  claim if is_exact() {
    @fits(after) and keeps_just_unaffected(old self, self, run, after)
  }

  // Comparing inputs can take long, and isn't needed for a bookmark from before the change.
  if @bookmark.frame() > start { @forget_bookmark_after(start + matching(start)) }
  proof if is_exact() { unaffected_frames_are_equal(@bookmark.frame(), run, after) }

  if @chain.count() == 0 { return }

  var settled = start, console = Machine {}
  loop {
    invariant @chain.snapshots == old @chain.snapshots and settled >= start
    invariant if is_exact() {
      is_unaffected(settled, run, after) and is_fresh(console, run) and console.frame() <= settled
    }

    settled += matching(settled)
    @chain.seek(settled)
    if @chain.is_at_last() or settled == new_size { break }

    if @chain.current.frame() > console.frame() { console = copy @chain.current }
    var no_lag = Lag.unwanted()
    @replay(edit console, before, Stop.at(settled + 1), edit no_lag)
    if not console.ignored_input() { break }
    settled += 1
  }

  @chain.discard_after(settled)
  proof if is_exact() {
    prove every kept in @chain.snapshots { is_fresh(kept, after) } by {
      unaffected_frames_are_equal(kept.frame(), run, after)
    }
  }
}

// It goes at the first input that differs, even an ignored one. That takes no replay to find, and
// only snapshots are promised to stay.
fn Timeline.forget_bookmark_after(edit self, last_same: Size) {
  if @bookmark.frame() > last_same { @bookmark = Machine {} }
}

// The snapshots that are left are exactly those that can't depend on the change of inputs.
pub spec fn keeps_just_unaffected(
  was: Timeline,
  now: Timeline,
  before: [Buttons],
  after: [Buttons],
) -> Bool {
  (every snapshot in now.chain.snapshots { was.chain.snapshots.has(snapshot) })
    and every snapshot in was.chain.snapshots {
      now.chain.snapshots.has(snapshot) == is_unaffected(snapshot.frame(), before, after)
    }
}

// Every snapshot of this frame or an earlier one is still there.
pub spec fn keeps_up_to(before: Timeline, after: Timeline, frame: Int) -> Bool {
  every snapshot in before.chain.snapshots {
    snapshot.frame() > frame or after.chain.snapshots.has(snapshot)
  }
}

// Whether this frame is in both runs, and each frame so far has the same buttons or ignores them.
pub spec fn is_unaffected(frame: Int, before: [Buttons], after: [Buttons]) -> Bool {
  0 <= frame <= min(before.size, after.size) and every at in 0..frame {
    before[at] == after[at] or (at < max_frames and fresh(before, at + 1).ignored_input())
  }
}

// So it is safe to keep the snapshots of such frames.
pub proof fn unaffected_frames_are_equal(frame: Int, before: [Buttons], after: [Buttons]) {
  require frame <= max_frames, is_unaffected(frame, before, after)
  claim fresh(after, frame) == fresh(before, frame)

  if frame > 0 {
    unaffected_frames_are_equal(frame - 1, before, after)

    // If the buttons differ here, the frame ignores them.
    machine.marked_frames_ignore_buttons(
      fresh(before, frame - 1),
      before[frame - 1],
      after[frame - 1],
    )
  }
}

pub fn Timeline.snapshot_frames(edit self) -> List<Size> {
  claim @chain.snapshots == old @chain.snapshots

  @chain.frames()
}
