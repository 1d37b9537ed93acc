// Cuts a script into jobs that can be played in any order. Where it's cut can't change what's
// printed, since a frame depends only on the inputs.
import ./action { Action }
import ./commands
import ./editor { Editor }
import ./estimate { Estimate }
import ./movie { Movie }
import ./printout { Printout }
import ./script { Script }

// It has no undos, since their edits may be in earlier jobs. Each is given as the splice that it
// makes. Nor has it any restores, since their drops may be in earlier jobs too.
pub type Job {
  pub readonly movie: Movie,
  cursor: Size,
  actions: List<Action> = [],
  text_size: Size = 0,
}

// `target` can be any editor. It's quickest if that has snapshots of much the same inputs.
pub fn Job.play(self, edit target: Editor, edit out: Printout) {
  target.adopt(@movie)
  target.move_to(@cursor)
  out.text.reserve(@text_size)
  for next in @actions {
    view = action.perform(edit target, next) catch _ { panic("it worked when the job was cut") }
    commands.add_view(edit out, edit target, view)
  }
}

// How much is worth a job of its own.
pub data Sizes { frames: Int = 50_000, bytes: Int = 256 << 10 }

// Away from a switch, a cut wastes a replay. So a job goes on until it has done this many times the
// work of that replay, unless it holds too much.
const min_work_per_waste = 4

// And until it has this many times the frames that would be worth a cut at a switch.
const min_frames_multiple = 20

pub type Cutter {
  sizes: Sizes,
  editor: Editor,  // It follows the script, and only plays frames for a door or a graft.
  position: script.Position = script.Position {},
  estimate: Estimate = Estimate.new(),
}
  claim @editor.allowance() == 0

pub fn Cutter.new(start: Movie, sizes: Sizes) -> Cutter {
  Cutter { sizes, editor: Editor.new(start, allowance: 0) }
}

pub fn Cutter.is_done(self, lines: Script) -> Bool { lines.ends_at(@position) }

// Returns none at the end of the script, or if it comes to a command that's refused.
pub fn Cutter.next(edit self, lines: Script) -> Job? {
  if @is_done(lines) { return none }
  @estimate.start_job()
  var job = Job { movie: @editor.movie, cursor: @editor.cursor }
  while not @should_cut() and lines.next(edit @position) is some(line) {
    next = { @follow(commands.parse(@editor, line)) } catch _ { return none }

    // The next job starts from a movie that has the restored branch.
    if next is :restore(_) { break }

    // The switch is left out, so that the job's snapshots are there for a return to its branch.
    if next is :switch(_) and @estimate.frames >= max(@estimate.reach, @sizes.frames) { break }
    job.actions.push(next)
  }

  job.text_size = @estimate.bytes
  job
}

// Performs the action and adds up its cost. Returns it as a job needs it.
fn Cutter.follow(edit self, take next: Action) -> Action {
  claim if succeeds {
    if next is :undo { result is :splice(_) } else { result == next }
  }

  claim if succeeds and result is :splice(made) {
    @editor.movie.frames() == movie.spliced((old @editor).movie.frames(), made)
  }

  stand_in = if next is :undo { undo_as_splice(@editor) } else { none }
  @estimate.add(@editor, stand_in else next)
  _ = commands.perform(edit @editor, next)
  stand_in else next
}

// It's none if there's no edit to undo.
fn undo_as_splice(target: Editor) -> Action? {
  :splice(splice) = try target.latest_undo() else panic("a script's editor never merges")
  :splice(splice)
}

// A job that holds too much is cut once it has done more work than the cut would waste.
fn Cutter.should_cut(self) -> Bool {
  (frames, waste) = (@estimate.frames, @estimate.reach)
  if @estimate.bytes > @sizes.bytes { return frames > waste }
  frames > max(min_work_per_waste * waste, min_frames_multiple * @sizes.frames)
}
