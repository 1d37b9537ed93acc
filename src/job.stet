// Cuts a script into jobs that can be played in any order. Where it's cut can't change what's
// printed, since a frame depends only on the inputs.
import ./action { Action, View }
import ./commands
import ./editor { Editor }
import ./graft { Graft }
import ./movie { Movie, Splice }
import ./printout { Printout }
import ./script { Script }

// It has no undos, since their edits may be in earlier jobs. Each is given as the splice that it
// makes. Nor has it any restores, since their drops may be in earlier jobs too.
pub type Job {
  pub readonly movie: Movie,
  cursor: Size,
  actions: List<Action> = [],
  text_size: Size = 0,
}

// `target` can be any editor. It's quickest if that has snapshots of much the same inputs.
pub fn Job.play(self, edit target: Editor, edit out: Printout) {
  target.adopt(@movie)
  target.move_to(@cursor)
  out.text.reserve(@text_size)
  for next in @actions {
    view = action.perform(edit target, next) catch _ { panic("it worked when the job was cut") }
    commands.add_view(edit out, edit target, view)
  }
}

// How much is worth a job of its own.
pub data Sizes { frames: Int = 50_000, bytes: Int = 256 << 10 }

pub type Cutter {
  sizes: Sizes,
  editor: Editor,  // It follows the script, and only plays frames for a door or a graft.
  position: script.Position = script.Position {},
  reach: Size = 0,  // How far snapshots would go by now, which is what a cut may have to replay.
  // Estimates of what the current job has to play, and to hold in memory.
  frames: Int = 0,
  bytes: Int = 0,
}
  claim @editor.allowance() == 0

pub fn Cutter.new(start: Movie, sizes: Sizes) -> Cutter {
  Cutter { sizes, editor: Editor.new(start, allowance: 0) }
}

pub fn Cutter.is_done(self, lines: Script) -> Bool { lines.ends_at(@position) }

// Returns none at the end of the script, or if it comes to a command that's refused.
pub fn Cutter.next(edit self, lines: Script) -> Job? {
  if @is_done(lines) { return none }
  (@frames, @bytes) = (0, 0)
  var job = Job { movie: @editor.movie, cursor: @editor.cursor }
  while not @should_cut() and lines.next(edit @position) is some(line) {
    next = { @follow(commands.parse(@editor, line)) } catch _ { return none }

    // The next job starts from a movie that has the restored branch.
    if next is :restore(_) { break }

    // The switch is left out, so that the job's snapshots are there for a return to its branch.
    if next is :switch(_) and @frames >= max(@reach, @sizes.frames) { break }
    job.actions.push(next)
  }

  job.text_size = @bytes
  job
}

// Performs the action and adds up its cost. Returns it as a job needs it.
fn Cutter.follow(edit self, take next: Action) -> Action {
  claim if succeeds {
    if next is :undo { result is :splice(_) } else { result == next }
  }

  claim if succeeds and result is :splice(made) {
    @editor.movie.frames() == movie.spliced((old @editor).movie.frames(), made)
  }

  undone = if next is :undo { copy @editor.latest_undo() } else { none }
  left = if next is :switch(_) { some(copy @editor.movie.inputs()) } else { none }
  @estimate_view(commands.perform(edit @editor, next))
  if take undone is some(undo) {
    :splice(splice) = take undo else panic("a script's editor never merges")
    next = :splice(splice)
  }

  if left is some(inputs) {
    @reach = min(@reach, inputs.matching(0, @editor.movie.inputs(), 0))
  }

  if next is :splice(splice) | :graft(Graft { splice, .. }) { @estimate_splice(splice) }
  next
}

// Away from a switch, a cut wastes work. It's made to keep a job small, or if the waste is small.
fn Cutter.should_cut(self) -> Bool {
  @frames > if @bytes > @sizes.bytes { @reach } else { max(4 * @reach, 20 * @sizes.frames) }
}

fn Cutter.estimate_splice(edit self, splice: Splice) {
  size = splice.count + splice.inputs.size
  @reach = min(@reach, splice.start)
  @frames += 20 + size / 20
  @bytes += size
}

fn Cutter.estimate_view(edit self, view: View) {
  (first, last, bytes) = match view {
    :visit(frame) => (frame, frame, 0)
    :frame(frame) => (frame, frame, 190)
    :listing(from, to) => (from, to, 18 * (to - from + 1))
    :lag(from, to) => (from, to, 30 + (to - from) / 16)
    :no_frames | :branches | :snapshots | :help => (Size(0), Size(0), 200)
    :splits => return @estimate_fresh_run(@editor.last_frame())
    :comparison(other) =>
      return @estimate_fresh_run(@editor.last_frame() + @editor.movie.branches[other].size)
    :nothing => return
  }

  @frames += 50 + last - min(first, @reach)
  @reach = max(@reach, last)
  @bytes += bytes
}

// It's played from power-on, and leaves no snapshots.
fn Cutter.estimate_fresh_run(edit self, frames: Size) {
  @frames += 50 + frames
  @bytes += 200
}
