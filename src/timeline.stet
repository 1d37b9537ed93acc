// Produces any frame of a run by replaying from the nearest snapshot, and decides which snapshots
// to take, thin and discard. It only ever borrows the inputs, so it can't lose any.
import ./buttons { Buttons }
import ./chain { Chain }
import ./machine { Machine }

// This many bytes of allowance buy one more frame of density. The game's links average under 100
// bytes, and a run of a million frames wants about 12 snapshots for each frame of density.
const bytes_per_density = 1024

pub type Timeline { pub readonly chain: Chain, pub readonly frames_played: Int = 0 }

pub fn Timeline.new(allowance: Size) -> Timeline { Timeline { chain: Chain.new(allowance) } }

// Every frame within `density` of the cursor deserves a snapshot, every second frame within twice
// that, every fourth within four times that, and so on. The frames are round numbers in binary, so
// those that a distant cursor wants are among those that a nearer one has already taken.
fn deserves_snapshot(frame: Size, cursor: Size, density: Size) -> Bool {
  frame == 0 or ((frame - cursor).abs() >> frame.trailing_zeros()) < density
}

fn Timeline.full_density(self) -> Size { max(@chain.allowance() / bytes_per_density, 1) }

// Returns the console at this frame. `inputs[0]` is held during frame 1. They must be the inputs
// of the last call, or those that `follow_edit` has been told of since.
pub fn Timeline.machine_at(edit self, inputs: [Buttons], frame: Size, cursor: Size) -> Machine {
  require frame <= inputs.size

  @chain.seek(frame)
  var console = copy @chain.current
  while console.frame() < frame { @play_next(edit console, inputs, cursor) }
  console
}

// Plays one more frame on a console that came from `machine_at`, and takes a snapshot if it's due.
pub fn Timeline.play_next(edit self, edit console: Machine, inputs: [Buttons], cursor: Size) {
  require console.frame() < inputs.size

  console.play(inputs[console.frame()])
  @frames_played += 1
  if deserves_snapshot(console.frame(), cursor, @full_density()) and not @chain.add(console) {
    @thin(cursor)
    _ = @chain.add(console)  // An allowance can be too small for even one snapshot.
  }
}

// Lowers the density until a quarter of the allowance is free, so that this is seldom needed.
fn Timeline.thin(edit self, cursor: Size) {
  var density = @full_density()
  loop {
    @chain.retain(frame => deserves_snapshot(frame, cursor, density))
    if @chain.used() <= @chain.allowance() / 4 * 3 { return }
    density = density * 3 / 4
  }
}

// Discards the snapshots that could depend on a change of inputs. They start at the first frame
// that has different buttons and reads the pad, or that's no longer in the run.
pub fn Timeline.follow_edit(edit self, before: [Buttons], after: [Buttons]) {
  // Both lists of inputs give the same frames up to `settled`.
  var settled = 0, console = Machine {}
  loop {
    settled += before[settled..].common_prefix(after[settled..]).size
    @chain.seek(settled)
    if @chain.is_at_last() { return }
    if settled == after.size { break }

    if @chain.current.frame() > console.frame() { console = copy @chain.current }
    @frames_played += settled + 1 - console.frame()
    while console.frame() <= settled { console.play(before[console.frame()]) }
    if not console.ignored_input() { break }
    settled += 1
  }

  @chain.discard_after(settled)
}

pub fn Timeline.snapshot_frames(edit self) -> List<Size> { @chain.frames() }
