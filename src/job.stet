// Cuts a script into jobs that can be played in any order. Where it's cut can't change what's
// printed, since a frame depends only on the inputs.
import ./action { Action, View }
import ./commands
import ./editor { Editor }
import ./movie { Movie, Splice }
import ./printout { Printout }
import ./script { Script }

pub type Job {
  pub readonly movie: Movie,
  cursor: Size,
  start: Int,  // Positions in the script.
  end: Int,
  undos: List<Splice> = [],  // What each undo does, as the edit may have been in an earlier job.
}

// `target` can be any editor. It's quickest if that has snapshots of much the same inputs.
pub fn Job.play(self, checked: Script, edit target: Editor) -> Printout {
  target.adopt(@movie)
  target.move_to(@cursor)
  var out = Printout.new(), position = @start, undone = 0
  while position < @end and checked.next(edit position) is some(next) {
    if next is :undo {
      target.apply(@undos[undone]) catch _ { panic("it worked the first time") }
      undone += 1
    } else {
      view = script.repeat(edit target, next)
      commands.add_view(edit out, edit target, view)
    }
  }

  out
}

// How much is worth a job of its own.
pub data Sizes { frames: Int = 50_000, bytes: Int = 512 << 10 }

pub type Cutter {
  sizes: Sizes,
  editor: Editor,  // It follows the script, and plays no frames.
  position: Int = 0,
  reach: Size = 0,  // How far snapshots would go by now, which is what a cut may have to replay.
  // Estimates of what the current job has to play, and to hold in memory.
  frames: Int = 0,
  bytes: Int = 0,
}

pub fn Cutter.new(checked: Script, sizes: Sizes) -> Cutter {
  Cutter { sizes, editor: Editor.new(checked.start, allowance: 0) }
}

pub fn Cutter.is_done(self, checked: Script) -> Bool { checked.ends_at(@position) }

pub fn Cutter.next(edit self, checked: Script) -> Job? {
  if @is_done(checked) { return none }
  (@frames, @bytes) = (0, 0)
  var job = Job { movie: @editor.movie, cursor: @editor.cursor, start: @position, end: @position }
  while not @should_cut() and checked.next(edit @position) is some(next) {
    if next is :switch(_) {
      before = copy @editor.movie.inputs()
      _ = script.repeat(edit @editor, next)
      @reach = min(@reach, before.matching(0, @editor.movie.inputs(), 0))

      // The switch is left out, so that the job's snapshots are there for a return to its branch.
      if @frames >= max(@reach, @sizes.frames) { break }
    } else {
      if next is :undo and @editor.latest_undo() is some(splice) { job.undos.push(splice) }
      @estimate_edit(next)
      @estimate_view(script.repeat(edit @editor, next))
    }

    job.end = @position
  }

  job
}

fn Cutter.should_cut(self) -> Bool {
  @frames > if @bytes > @sizes.bytes { @reach } else { 4 * max(@reach, @sizes.frames) }
}

fn Cutter.estimate_edit(edit self, next: Action) {
  (start, size) = match next {
    :change(first, last, _, _) | :delete(first, last) => (first - 1, last - first + 1)
    :insert(before, count, _) => (before - 1, Int(count))
    :undo if @editor.latest_undo() is some(splice) =>
      (Int(splice.start), splice.count + splice.inputs.size)
    else => return
  }

  @reach = min(@reach, start)
  @frames += 20 + size / 20
  @bytes += 60 + size
}

fn Cutter.estimate_view(edit self, view: View) {
  (first, last, bytes) = match view {
    :visit(frame) => (frame, frame, 0)
    :frame(frame) => (frame, frame, 450)
    :listing(from, to) => (from, to, 18 * (to - from + 1))
    :lag(from, to) => (from, to, 30 + (to - from) / 16)
    :no_frames | :branches | :snapshots | :help => (Size(0), Size(0), 200)
    :nothing => return
  }

  @frames += 50 + last - min(first, @reach)
  @reach = max(@reach, last)
  @bytes += bytes
}
