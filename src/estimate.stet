// Guesses what a script's job costs to play, which decides where it's cut. Time is counted in
// frames replayed, and memory in bytes. A poor guess can make a script slower, but can't change its
// output.
import ./action { Action, View }
import ./editor { Editor }
import ./graft { Graft }
import ./movie { Name, Splice }

// The time that any edit or view takes, and how many inputs an edit moves in the time of a frame.
const frames_per_edit = 20
const frames_per_view = 50
const inputs_per_frame = 20

// The text that's held until it's printed. A picture isn't drawn until then.
const bytes_per_show = 190
const bytes_per_listed_frame = 18
const bytes_per_lag_summary = 30
const frames_per_lag_byte = 16  // A run of this many frames adds a byte to the ranges of `lag`.
const bytes_per_report = 200    // Any other view has a few lines.

pub type Estimate {
  // How far snapshots would go by now, which is what a cut may have to replay.
  pub readonly reach: Size = 0,
  // What the current job has to play, and to hold in memory.
  pub readonly frames: Int = 0,
  pub readonly bytes: Int = 0,
}

pub fn Estimate.new() -> Estimate { Estimate {} }

pub fn Estimate.start_job(edit self) { (@frames, @bytes) = (0, 0) }

// Adds an action that `target` is about to perform. An undo has to be given as its splice.
pub fn Estimate.add(edit self, target: Editor, next: Action) {
  match next {
    :look(view) => @add_view(target, view)
    :show(frame) => @add_view(target, :frame(frame))
    :goto(frame) => @add_view(target, :visit(frame))
    :splice(splice) | :graft(Graft { splice, .. }) => @add_splice(splice)
    :switch(name) => @add_switch(target, name)
    :undo | :branch(_) | :drop(_) | :restore(_) => {}
  }
}

fn Estimate.add_view(edit self, target: Editor, view: View) {
  match view {
    :nothing => {}
    :visit(frame) => @add_replay(frame, frame, 0)
    :frame(frame) => @add_replay(frame, frame, bytes_per_show)
    :listing(first, last) => @add_replay(first, last, bytes_per_listed_frame * (last - first + 1))
    :lag(first, last) =>
      @add_replay(first, last, bytes_per_lag_summary + (last - first) / frames_per_lag_byte)
    :no_frames | :branches | :snapshots | :help => @add_replay(0, 0, bytes_per_report)
    :splits => @add_fresh_run(target.last_frame())
    :comparison(other) => @add_fresh_run(target.last_frame() + target.movie.branches[other].size)
  }
}

// It's played from `first`, or from where the snapshots end, and leaves them up to `last`.
fn Estimate.add_replay(edit self, first: Size, last: Size, bytes: Int) {
  @frames += frames_per_view + last - min(first, @reach)
  @reach = max(@reach, last)
  @bytes += bytes
}

// It's played from power-on, and leaves no snapshots.
fn Estimate.add_fresh_run(edit self, frames: Size) {
  @frames += frames_per_view + frames
  @bytes += bytes_per_report
}

fn Estimate.add_splice(edit self, splice: Splice) {
  size = splice.count + splice.inputs.size
  @reach = min(@reach, splice.start)
  @frames += frames_per_edit + size / inputs_per_frame
  @bytes += size
}

// Snapshots are kept as far as the two branches have the same inputs.
fn Estimate.add_switch(edit self, target: Editor, name: Name) {
  other = target.movie.branches.get(name) else return  // The switch will be refused.
  @reach = min(@reach, target.movie.inputs().matching(0, other, 0))
}
