// Prints what a script's commands show, playing its parts on several cores.
import cores
import system { Stdout }
import ./commands
import ./editor { Editor }
import ./job { Cutter, Job }
import ./movie { Movie, Name }
import ./printout { Printout }
import ./script { Script }
import ./timeline { Policy }

// A snapshot costs about as much as playing 40 frames, so a script is quickest with few of them.
const job_policy = Policy { slot_size: 64, follows_listings: true }

const min_share = 4 << 10
const max_share = 256 << 10

// One core writes the output, and more than this many would only wait for it.
const max_cores = 8

// The editors that play the jobs, which share the allowance. One that's idle keeps its snapshots.
// Printouts are used again too, which keeps each core from holding on to freed memory.
type Pool {
  allowance: ProofOnly<Size>,
  share: Size,
  unmade: Size,
  lent: Size = 0,
  idle: List<Editor> = [],
  blanks: List<Printout> = [],
}
  claim @share * (@unmade + @lent + @idle.size) <= @allowance
  claim every kept in @idle { kept.allowance() == @share }
  claim every method { @allowance == old @allowance and @share == old @share }
  claim every method except [borrow, give_back] { @lent == old @lent }

locked port Spares = Pool { borrow, give_back, blank, recycle }

fn Pool.new(allowance: Size, count: Size) -> Pool {
  require count > 0
  claim result.allowance == allowance and result.unmade == count

  Pool { allowance: proof_only(allowance), share: min(allowance / count, max_share), unmade: count }
}

// Prefers the one that was last on this branch, then a new one, and then the longest idle.
fn Pool.borrow(edit self, branch: Name) -> Editor {
  claim result.allowance() == @share and @lent == old @lent + 1

  @lent += 1
  if @idle.find_last_where(idle => idle.movie.current == branch) is some(at) {
    return @idle.remove(at)
  }

  if @unmade == 0 { return @idle.remove(0) }
  @unmade -= 1
  Editor.new(Movie.new(), @share, job_policy)
}

// No proof can see that this editor came from `borrow`, so that's checked as far as it matters.
fn Pool.give_back(edit self, take used: Editor) {
  claim @lent == old @lent - 1

  if @lent == 0 or used.allowance() != @share { panic("the editor was borrowed from this pool") }
  @lent -= 1
  @idle.push(used)
}

fn Pool.blank(edit self) -> Printout { @blanks.pop() else Printout.new() }

fn Pool.recycle(edit self, take printed: Printout) {
  printed.clear()
  @blanks.push(printed)
}

// When a script is committed. It's quicker to do that alongside its first jobs, but then a refusal
// may have to wait for those to end.
pub type Timing = before_jobs | alongside_jobs

// Runs `commit` once, and returns its exit code. Nothing is printed until it has succeeded, and it
// has to fail if any command is refused.
pub fn print<E: Copy>(
  lines: Script,
  start: Movie,
  allowance: Size,
  timing: Timing,
  sizes: job.Sizes = job.Sizes {},
  commit: concurrent fn() -> u8 fails E,
) -> u8 {
  // The allowance goes to one pool or to one editor. The cutter's editor has none.
  claim before Pool.new(size, _) { size <= allowance }
  claim before print_in_order(_, _, size) { size <= allowance }
  claim before print_only_job(_, size) { size <= allowance }
  claim Pool.new.calls.size + print_in_order.calls.size + print_only_job.calls.size <= 1

  if lines.has_command("snapshots") {
    exit_code = commit()
    print_in_order(lines, start, allowance)
    return exit_code
  }

  early = if timing is :before_jobs { some(commit()) } else { none }
  print_jobs(lines, start, allowance, sizes, () => early else commit())
}

fn print_jobs<E: Copy>(
  lines: Script,
  start: Movie,
  allowance: Size,
  sizes: job.Sizes,
  commit: concurrent fn() -> u8 fails E,
) -> u8 {
  var cutter = Cutter.new(start, sizes)
  first = cutter.next(lines) else return commit()
  if cutter.is_done(lines) {
    exit_code = commit()
    print_only_job(first, min(allowance, max_share))
    return exit_code
  }

  // There's an editor for every core, so a job always finds one.
  editors = (allowance / min_share).clamp(1, max_cores + start.branches.size)
  cores.at_most(min(editors, max_cores))
  with Spares = Pool.new(allowance, editors) {
    (exit_code, _) = cores.fold_stream(
      Tasks { ready: [:play(first), :commit], cutter },
      (edit tasks) => tasks.next(lines),
      :in_order,
      u8(0),
      (take task) => match task {
        :play(next) => Finished.played(play(next))
        :commit => :committed(commit())
      },
      (edit code, take finished) => match take finished {
        :played(out) => {
          write(out)
          Spares.recycle(out)
        }
        :committed(returned) => code = returned
      },
    )

    exit_code
  }
}

type Task = commit | play(Job)
type Finished = committed(exit_code: u8) | played(Printout)
type Tasks { ready: List<Task>, cutter: Cutter }

fn Tasks.next(edit self, lines: Script) -> Task? {
  @ready.pop() else Task.play(try @cutter.next(lines))
}

fn play(next: Job) -> Printout {
  var target = Spares.borrow(next.movie.current)
  var out = Spares.blank()
  next.play(edit target, edit out)
  Spares.give_back(target)
  out
}

fn print_only_job(only: Job, allowance: Size) {
  claim Editor.new.calls.size <= 1
  claim before Editor.new(_, size, _) { size == allowance }

  var target = Editor.new(only.movie, allowance, job_policy), out = Printout.new()
  only.play(edit target, edit out)
  write(out)
}

// The `snapshots` command tells of one editor, which takes those that the full-screen one would.
fn print_in_order(lines: Script, start: Movie, allowance: Size) {
  claim Editor.new.calls.size <= 1
  claim before Editor.new(_, size, _) { size == allowance }

  var target = Editor.new(start, allowance), position = script.Position {}
  while lines.next(edit position) is some(line) {
    done = commands.run(edit target, line) catch _ { panic("it worked when it was committed") }
    Stdout.write(done.output)
  }
}

fn write(out: Printout) { out.write(piece => Stdout.write(piece)) }
