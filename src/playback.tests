import random
import system { FakeStdout }
import ./plain { winning_inputs }
import ./samples { movie_with }

fn any_line(target: Editor, edit rng: random.Rng) -> Text {
  at = 1 + rng.below(target.last_frame() + 1)
  range = "{at}..{at + rng.below(5)}"
  held = ["RB", "RAB", "A", "L", "-"][rng.below(5)]
  name = ["main", "a", "b"][rng.below(3)]
  lines: List<Text> = [
    "show {at}",
    "show",
    "show end",
    "goto {at}",
    "list",
    "list {range}",
    "lag",
    "branches",
    "splits",
    "compare {name}",
    "set {range} {held}",
    "press {range} {held}",
    "insert {at} 9 {held}",
    "delete {range}",
    "append 150 {held}",
    "undo",
    "undo",
    "branch {name}",
    "switch {name}",
    "drop {name}",
    "restore {name}",
  ]
  lines[rng.below(lines.size)]
}

fn any_level_line(target: Editor, edit rng: random.Rng) -> Text {
  (level, name) = (1 + rng.below(3), ["main", "a", "b"][rng.below(3)])
  lines: List<Text> = [
    "show door{level}",
    "list",
    "insert door{level} 1 R",
    "graft {level} {name}",
    "graft {level} {name}",
    "compare {name}",
    "splits",
    "undo",
    "branch {name}",
    "switch {name}",
  ]
  if rng.below(4) == 0 { any_line(target, edit rng) } else { lines[rng.below(lines.size)] }
}

// Returns a script, and what one editor prints for it with no snapshots.
fn any_script(
  start: Movie,
  length: Size,
  edit rng: random.Rng,
  next_line: fn(Editor, edit random.Rng) -> Text,
) -> (Script, Text) {
  var plain = Editor.new(start, 0), text = "", expected = ""
  for _ in 0..length {
    line = next_line(plain, edit rng)
    done = commands.run(edit plain, line) catch _ { continue }
    expected += done.output
    text.add("{line}\n")
  }

  (Script { arguments: [], text }, expected)
}

test "however a script is cut and shared out, it prints what one editor would" (seed: u64)
    with Stdout = FakeStdout.new() {
  set_time_limit(120s)
  var rng = random.new(seed)
  (lines, expected) = any_script(Movie.new(), 60, edit rng, any_line)
  sizes = job.Sizes { frames: rng.below(300), bytes: rng.below(2000) }
  timing = Timing.all[rng.below(2)]
  _ = print(lines, Movie.new(), [0, 3000, 8 << 10, 1 << 20][rng.below(4)], timing, sizes, () => 0)
  expect Stdout.out == expected.bytes
}

test "however a script that works on levels is cut, it prints what one editor would" (seed: u64)
    with Stdout = FakeStdout.new() {
  set_time_limit(120s)
  var rng = random.new(seed)
  start = movie_with(winning_inputs())
  (lines, expected) = any_script(start, 30, edit rng, any_level_line)
  sizes = job.Sizes { frames: rng.below(300), bytes: rng.below(2000) }
  timing = Timing.all[rng.below(2)]
  _ = print(lines, start, [0, 3000, 8 << 10, 1 << 20][rng.below(4)], timing, sizes, () => 0)
  expect Stdout.out == expected.bytes
}

test "a branch can be restored and undone in a later job than its drop"
    with Stdout = FakeStdout.new() {
  text = "append 300 R\nbranch a\ndelete 1..100\nswitch main\ndrop a\n"
    + "goto end\n".repeat(each(0, 50))
    + "restore a\nbranches\nswitch a\nundo\nbranches\n"
  sizes = job.Sizes { frames: 1, bytes: 1 }
  _ = print(
    Script { arguments: [], text },
    Movie.new(),
    each(0, 1 << 20),
    each(Timing.all),
    sizes,
    () => 0,
  )
  expect Stdout.out
    == "> main, 300 frames\n  a, 200 frames\n  main, 300 frames\n> a, 300 frames\n".bytes
}

test "the editors share the allowance, and go back to their own branches" {
  var pool = Pool.new(10_000, 2)
  var (first, second) = (pool.borrow("main"), pool.borrow("main"))
  expect first.timeline.chain.allowance() + second.timeline.chain.allowance() == 10_000
  second.branch("other")
  pool.give_back(first)
  pool.give_back(second)
  expect pool.borrow("other").movie.current == "other"
  expect pool.borrow("third").movie.current == "main"
}

// How many frames one editor plays for all of a script's jobs, which doesn't depend on the machine.
fn frames_played_in_jobs(start: Movie, text: Str, allowance: Size) -> Int {
  var cutter = Cutter.new(start, job.Sizes {}), out = Printout.new()
  var target = Editor.new(start, allowance, job_policy)
  while cutter.next(Script { arguments: [], text }) is some(next) {
    next.play(edit target, edit out)
  }

  target.timeline.frames_played
}

test "a script that lists each frame of a run replays no more than one with gotos" {
  var plain_lists = "", with_gotos = ""
  for frame in 1..=10_000 {
    plain_lists.add("list {frame}\n")
    with_gotos.add("goto {frame}\nlist {frame}\n")
  }

  start = movie_with(List.filled(10_000, 34))
  expect frames_played_in_jobs(start, plain_lists, 7 << 10)
    <= frames_played_in_jobs(start, with_gotos, 7 << 10)
}

// The same, as it's played if it has the command `snapshots`.
fn frames_played_in_order(start: Movie, text: Str, allowance: Size) -> Int {
  var target = Editor.new(start, allowance)
  for line in text.lines() { _ = commands.run(edit target, line) }
  target.timeline.frames_played
}

const walked_frames = 40_000

// The run is played about once. Each command adds its own frames, and at most two slots before.
test "with any allowance, listing forward replays in proportion to the run and the script" (
  seed: u64,
) {
  set_time_limit(120s)
  var rng = random.new(seed), limit = 2 * walked_frames, first = 1
  var text = "goto {[0, rng.below(walked_frames), walked_frames][rng.below(3)]}\n"
  (stride, width) = (1 + rng.below(400), 1 + rng.below(200))
  while first + width <= walked_frames {
    count = 1 + rng.below(width)
    text.add("{["list", "lag"][rng.below(2)]} {first}..{first + count - 1}\n")
    limit += count + 2 * job_policy.slot_size
    first += rng.below(stride + 1) + 20 * rng.below(2)
  }

  start =
    movie_with(winning_inputs()[..441 * rng.below(2)] + plain.busy_inputs(walked_frames, seed))
  allowance = [0, 1000, 4 << 10, 16 << 10, 256 << 10][rng.below(5)]
  expect frames_played_in_jobs(start, text, allowance) <= limit
  expect frames_played_in_order(start, text, allowance) <= limit
}

test "listings that look back, go backward or show the cursor too replay the run only a few times" {
  set_time_limit(120s)
  (shape, allowance) = (each(0..3), each(16 << 10, 256 << 10))
  var text = "goto 100\n"
  for step in 1..=1000 {
    last = 60 * if shape == 1 { 1001 - step } else { step }
    text.add("list {last}\nlag {last - 59}..{last}\n")
    text.add(if shape == 2 { "show\n" } else { "list {max(last - 300, 1)}\n" })
  }

  start = movie_with(plain.busy_inputs(60_000))
  expect frames_played_in_jobs(start, text, allowance)
    <= 4 * 60_000 + 3000 * 2 * job_policy.slot_size
}
