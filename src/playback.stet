// Prints what a script's commands show, playing its parts on several cores.
import cores
import system { Stdout }
import ./commands
import ./editor { Editor }
import ./job { Cutter, Job }
import ./movie { Movie, Name }
import ./printout { Printout }
import ./script { Script }

// A snapshot costs about as much as playing 40 frames, so a script is quickest with few of them.
const slot_size = 64
const min_share = 4 << 10
const max_share = 16 << 10

// One core writes the output, and more than this many would only wait for it.
const max_cores = 8

// The editors that play the jobs, which share the allowance. One that's idle keeps its snapshots.
type Pool { share: Size, unmade: Size, idle: List<Editor> = [] }

locked port Editors = Pool { borrow, give_back }

fn Pool.new(allowance: Size, count: Size) -> Pool {
  require count > 0
  claim result.share * result.unmade <= allowance

  Pool { share: min(allowance / count, max_share), unmade: count }
}

// Prefers the one that was last on this branch, then a new one, and then the longest idle.
fn Pool.borrow(edit self, branch: Name) -> Editor {
  if @idle.find_last_where(idle => idle.movie.current == branch) is some(at) {
    return @idle.remove(at)
  }

  if @unmade == 0 { return @idle.remove(0) }
  @unmade -= 1
  Editor.new(Movie.new(), @share, slot_size)
}

fn Pool.give_back(edit self, take used: Editor) { @idle.push(used) }

pub fn print(checked: Script, allowance: Size, sizes: job.Sizes = job.Sizes {}) {
  if checked.reports_snapshots { return print_in_order(checked, allowance) }

  var cutter = Cutter.new(checked, sizes)
  first = cutter.next(checked) else return
  if cutter.is_done(checked) {
    var target = Editor.new(first.movie, min(allowance, max_share), slot_size)
    return write(first.play(checked, edit target))
  }

  editors = (allowance / min_share).clamp(1, max_cores + checked.start.branches.size)
  cores.at_most(min(editors, max_cores))
  with Editors = Pool.new(allowance, editors) {
    _ = cores.fold_stream(
      Jobs { first, cutter },
      (edit jobs) => jobs.first.take() else jobs.cutter.next(checked),
      :in_order,
      (),
      (take next) => play(next, checked),
      (edit _, take out) => write(out),
    )
  }
}

type Jobs { first: Job?, cutter: Cutter }

fn play(next: Job, checked: Script) -> Printout {
  var target = Editors.borrow(next.movie.current)
  out = next.play(checked, edit target)
  Editors.give_back(target)
  out
}

// The `snapshots` command tells of one editor, which takes those that the full-screen one would.
fn print_in_order(checked: Script, allowance: Size) {
  var target = Editor.new(checked.start, allowance), position = 0
  while checked.next(edit position) is some(action) {
    view = script.repeat(edit target, action)
    var out = Printout.new()
    commands.add_view(edit out, edit target, view)
    write(out)
  }
}

fn write(out: Printout) { out.write(piece => Stdout.write(piece)) }
