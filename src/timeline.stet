// Produces any frame of a run by replaying from the nearest snapshot, and decides which snapshots
// to take, thin and discard. It only ever borrows the inputs, so it can't lose any.
import ./buttons { Buttons }
import ./chain { Chain }
import ./machine { Machine, fresh, max_frames }
import ./replay

// This many bytes of allowance buy one more frame of density. The game's links average under 100
// bytes, and a run of a million frames wants about 12 snapshots for each frame of density.
const bytes_per_density = 1024

pub type Timeline { pub readonly chain: Chain, pub readonly frames_played: Int = 0 }
  claim every method { @chain.allowance() == (old self).chain.allowance() }

pub fn Timeline.new(allowance: Size) -> Timeline {
  claim result.chain.snapshots == [Machine {}] and result.chain.allowance() == allowance

  Timeline { chain: Chain.new(allowance) }
}

// Whether the console is just as a fresh run of these inputs leaves it, at its frame.
pub spec fn is_fresh(console: Machine, inputs: [Buttons]) -> Bool {
  console.frame() <= inputs.size and console == fresh(inputs, console.frame())
}

pub spec fn Timeline.fits(self, inputs: [Buttons]) -> Bool {
  every snapshot in @chain.snapshots { is_fresh(snapshot, inputs) }
}

// Every frame within `density` of the cursor deserves a snapshot, every second frame within twice
// that, every fourth within four times that, and so on. The frames are round numbers in binary, so
// those that a distant cursor wants are among those that a nearer one has already taken.
fn deserves_snapshot(frame: Size, cursor: Size, density: Size) -> Bool {
  frame == 0 or ((frame - cursor).abs() >> frame.trailing_zeros()) < density
}

// The first frame after this one that deserves a snapshot, up to `last`.
fn next_deserving(frame: Size, last: Size, cursor: Size, density: Size) -> Size? {
  require density > 0

  // If a frame isn't round enough, nor are those between it and the next rounder one.
  var next = frame + 1
  while next <= last {
    if deserves_snapshot(next, cursor, density) { return next }
    next += 1 << next.trailing_zeros()
  }

  none
}

fn Timeline.full_density(self) -> Size { max(@chain.allowance() / bytes_per_density, 1) }

// Returns the console at this frame. `inputs[0]` is held during frame 1.
pub fn Timeline.machine_at(edit self, inputs: [Buttons], frame: Size, cursor: Size) -> Machine {
  require frame <= inputs.size
  tested claim @fits(inputs) and result.frame() == frame and is_fresh(result, inputs)

  @chain.seek(frame)
  var console = copy @chain.current
  @play_to(edit console, inputs, frame, cursor, (_, _) => {})
  console
}

// Plays on with a console that came from `machine_at`, and takes the snapshots that are due. Calls
// `on_lag` with the first and the last of some frames that ignored input, until it has had them
// all.
pub fn Timeline.play_to(
  edit self,
  edit console: Machine,
  inputs: [Buttons],
  frame: Size,
  cursor: Size,
  on_lag: fn(Size, Size),
) {
  require console.frame() <= frame <= inputs.size

  @frames_played += frame - console.frame()
  while console.frame() < frame {
    due = next_deserving(console.frame(), frame, cursor, @full_density())
    piece = inputs[console.frame()..(due else frame)]
    replay.play(edit console, piece, piece.size, on_lag)
    if due is not none and not @chain.add(console) {
      @thin(cursor)
      _ = @chain.add(console)  // An allowance can be too small for even one snapshot.
    }
  }
}

// Lowers the density until a quarter of the allowance is free, so that this is seldom needed.
fn Timeline.thin(edit self, cursor: Size) {
  claim every kept in @chain.snapshots { (old @chain.snapshots).has(kept) }

  var density = @full_density()
  loop {
    @chain.retain(frame => deserves_snapshot(frame, cursor, density))
    if @chain.used() <= @chain.allowance() / 4 * 3 { return }
    density = density * 3 / 4
  }
}

// Discards the snapshots that could depend on a change of inputs. They start at the first frame
// that has different buttons and reads the pad, or that's no longer in the run.
pub fn Timeline.follow_edit(edit self, before: [Buttons], after: [Buttons]) {
  tested claim @fits(after)
  tested claim every snapshot in old @chain.snapshots {
    @chain.snapshots.has(snapshot) == is_unaffected(snapshot.frame(), before, after)
  }

  var settled = 0, console = Machine {}
  loop {
    settled += before[settled..].common_prefix(after[settled..]).size
    @chain.seek(settled)
    if @chain.is_at_last() or settled == after.size { break }

    if @chain.current.frame() > console.frame() { console = copy @chain.current }
    @frames_played += settled + 1 - console.frame()
    piece = before[console.frame()..settled + 1]
    replay.play(edit console, piece, piece.size, (_, _) => {})
    if not console.ignored_input() { break }
    settled += 1
  }

  @chain.discard_after(settled)
  prove every kept in @chain.snapshots { is_fresh(kept, after) } by {
    unaffected_frames_are_equal(kept.frame(), before, after)
  }
}

// Whether this frame is in both runs, and each frame so far has the same buttons or ignores them.
pub spec fn is_unaffected(frame: Int, before: [Buttons], after: [Buttons]) -> Bool {
  0 <= frame <= min(before.size, after.size) and every at in 0..frame {
    before[at] == after[at] or (at < max_frames and fresh(before, at + 1).ignored_input())
  }
}

proof fn unaffected_frames_are_equal(frame: Int, before: [Buttons], after: [Buttons]) {
  require frame <= max_frames, is_unaffected(frame, before, after)
  claim fresh(after, frame) == fresh(before, frame)

  if frame > 0 {
    unaffected_frames_are_equal(frame - 1, before, after)

    // If the buttons differ here, the frame ignores them.
    machine.marked_frames_ignore_buttons(
      fresh(before, frame - 1),
      before[frame - 1],
      after[frame - 1],
    )
  }
}

pub fn Timeline.snapshot_frames(edit self) -> List<Size> {
  claim @chain.snapshots == old @chain.snapshots

  @chain.frames()
}
