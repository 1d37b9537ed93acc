// Prints what a script's commands show, playing its parts on several cores.
import cores
import system { Stdout }
import ./commands
import ./editor { Editor }
import ./job { Cutter, Job }
import ./movie { Movie, Name }
import ./printout { Printout }
import ./script { Script }

// A snapshot costs about as much as playing 40 frames, so a script is quickest with few of them.
const slot_size = 64
const min_share = 4 << 10
const max_share = 256 << 10

// One core writes the output, and more than this many would only wait for it.
const max_cores = 8

// The editors that play the jobs, which share the allowance. One that's idle keeps its snapshots.
// Printouts are used again too, which keeps each core from holding on to freed memory.
type Pool { share: Size, unmade: Size, idle: List<Editor> = [], blanks: List<Printout> = [] }

locked port Spares = Pool { borrow, give_back, blank, recycle }

fn Pool.new(allowance: Size, count: Size) -> Pool {
  require count > 0
  claim result.share * result.unmade <= allowance

  Pool { share: min(allowance / count, max_share), unmade: count }
}

// Prefers the one that was last on this branch, then a new one, and then the longest idle.
fn Pool.borrow(edit self, branch: Name) -> Editor {
  if @idle.find_last_where(idle => idle.movie.current == branch) is some(at) {
    return @idle.remove(at)
  }

  if @unmade == 0 { return @idle.remove(0) }
  @unmade -= 1
  Editor.new(Movie.new(), @share, slot_size)
}

fn Pool.give_back(edit self, take used: Editor) { @idle.push(used) }

fn Pool.blank(edit self) -> Printout { @blanks.pop() else Printout.new() }

fn Pool.recycle(edit self, take printed: Printout) {
  printed.clear()
  @blanks.push(printed)
}

// `commit` runs alongside the first jobs, and nothing is printed unless it succeeds. It has to fail
// if any command is refused.
pub fn print<E: Copy>(
  lines: Script,
  start: Movie,
  allowance: Size,
  sizes: job.Sizes = job.Sizes {},
  commit: concurrent fn() fails E,
) {
  if lines.has_command("snapshots") {
    commit()
    return print_in_order(lines, start, allowance)
  }

  var cutter = Cutter.new(start, sizes)
  first = cutter.next(lines) else return commit()
  if cutter.is_done(lines) {
    commit()
    var target = Editor.new(start, min(allowance, max_share), slot_size)
    var out = Printout.new()
    first.play(edit target, edit out)
    return write(out)
  }

  // There's an editor for every core, so a job always finds one.
  editors = (allowance / min_share).clamp(1, max_cores + start.branches.size)
  cores.at_most(min(editors, max_cores))
  with Spares = Pool.new(allowance, editors) {
    _ = cores.fold_stream(
      Tasks { ready: [:play(first), :commit], cutter },
      (edit tasks) => tasks.next(lines),
      :in_order,
      (),
      (take task) => match task {
        :play(next) => play(next)
        :commit => {
          commit()
          Printout.new()
        }
      },
      (edit _, take out) => {
        write(out)
        Spares.recycle(out)
      },
    )
  }
}

type Task = commit | play(Job)
type Tasks { ready: List<Task>, cutter: Cutter }

fn Tasks.next(edit self, lines: Script) -> Task? {
  @ready.pop() else Task.play(try @cutter.next(lines))
}

fn play(next: Job) -> Printout {
  var target = Spares.borrow(next.movie.current)
  var out = Spares.blank()
  next.play(edit target, edit out)
  Spares.give_back(target)
  out
}

// The `snapshots` command tells of one editor, which takes those that the full-screen one would.
fn print_in_order(lines: Script, start: Movie, allowance: Size) {
  var target = Editor.new(start, allowance), position = script.Position {}
  while lines.next(edit position) is some(line) {
    text = commands.run(edit target, line) catch _ { panic("it worked when it was committed") }
    Stdout.write(text)
  }
}

fn write(out: Printout) { out.write(piece => Stdout.write(piece)) }
