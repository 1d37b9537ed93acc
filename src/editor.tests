import random
import ./movie_file
import ./plain { busy_inputs, fresh_run }
import ./samples { editor_with }

// The editor as the spec words it, with no snapshots. A branch is a list of its versions.
data Model {
  versions: Map<Name, List<List<Buttons>>>,
  current: Name,
  dropped: Map<Name, List<List<Buttons>>> = Map(),
}

fn Model.inputs(self) -> List<Buttons> { @versions[@current].last() else panic("no version") }

const names: List<Name> = ["main", "a", "b"]

// Makes one random change to both. An edit removes and adds fewer than `limit` frames.
fn change(edit editor: Editor, edit model: Model, limit: Size, edit rng: random.Rng) {
  inputs = model.inputs()
  name = names[rng.below(3)]
  match rng.below(9) {
    0 => {
      has_edit = model.versions[model.current].size > 1
      expect editor.undo() == has_edit
      if has_edit { model.versions[model.current].pop() }
    }
    1 | 2 if model.versions.has(name) => {
      editor.switch(name)
      model.current = name
    }
    1 | 2 => {
      editor.branch(name)
      model.versions[name] = [inputs]
      model.current = name
    }
    3 if name != model.current and model.versions.has(name) => {
      editor.drop(name)
      model.dropped[name] = copy model.versions[name]
      _ = model.versions.swap_remove(name)
    }
    3 | 4 if not model.versions.has(name) and model.dropped.has(name) => {
      editor.restore(name)
      model.versions[name] = model.dropped[name]
    }
    4 if model.versions.has(name) and rng.below(2) == 0 => {
      var other = copy editor.movie
      other.switch(name)
      editor.adopt(other)
      model.current = name
      for _, edit versions in model.versions { versions.remove_range(0, versions.size - 1) }
    }
    5 if model.versions.has(name) => {
      var theirs = copy editor.movie
      theirs.switch(name)
      start = rng.below(theirs.inputs().size + 1)
      _ = theirs.apply(Splice { start, count: 0, inputs: busy_inputs(1 + rng.below(limit)) })
      merged = editor.adopt_merge(editor.movie.merged(editor.movie.branches, theirs))
      expect merged.replaced == [name]
      model.versions[name].push(theirs.inputs().list())
    }
    else => {
      start = rng.below(inputs.size + 1)
      count = min(rng.below(limit), inputs.size - start)
      held = Buttons(rng.below(64))
      added = match rng.below(5) {
        0 | 1 => List.filled(count, held)
        2 | 3 => List.filled(rng.below(limit), held)
        else => inputs[start..start + count] + [held]  // Most of it changes nothing.
      }

      editor.apply(Splice { start, count, inputs: added })
      model.versions[model.current].push(inputs[..start] + added + inputs[start + count..])
    }
  }
}

// The first frame that differs between two fresh runs, or that has other buttons and reads them.
fn first_affected(before: [Buttons], was: [Machine], after: [Buttons], now: [Machine]) -> Int {
  for frame in 1..=min(before.size, after.size) {
    if was[frame] != now[frame] { return frame }
    if before[frame - 1] != after[frame - 1] and not was[frame].ignored_input() { return frame }
  }

  min(before.size, after.size) + 1
}

test "after any edits, every frame is that of a fresh run, and no branch is harmed" (seed: u64) {
  set_time_limit(120s)
  expect_model_after_edits(seed, short_run(seed, slot_size: 1))
}

test "with a script's wider slots, edits leave every frame fresh and no branch harmed" (seed: u64) {
  set_time_limit(120s)
  expect_model_after_edits(seed, short_run(seed, slot_size: each(16, 64)))
}

// This is longer than the stretch that gets every snapshot, a piece that's unpacked or a block of
// runs.
test "in a long run, long edits far from the cursor leave every frame fresh and no branch harmed" {
  set_time_limit(120s)
  (slot_size, allowance) = each((1, 0), (1, 16 << 10), (1, 1 << 20), (64, 4 << 10), (64, 64 << 10))
  expect_model_after_edits(u64(each(1..4) + allowance), Sizes {
    frames: 10_000,
    edit_limit: 2500,
    slot_size,
    allowance,
  })
}

data Sizes { frames: Size, edit_limit: Size, slot_size: Size, allowance: Size }

fn short_run(seed: u64, slot_size: Size) -> Sizes {
  Sizes {
    frames: 140,
    edit_limit: 4,
    slot_size,
    allowance: [0, 1600, 3000, 8000, 1 << 20][Int(seed % 5)],
  }
}

fn expect_model_after_edits(seed: u64, sizes: Sizes) {
  var rng = random.new(seed)
  start = busy_inputs(sizes.frames, seed)
  var editor = editor_with(start, sizes.allowance, plain.with_slots(sizes.slot_size))
  var model = Model { versions: Map.of_pairs([("main", [[], start])]), current: "main" }
  var fresh = fresh_run(start)
  expect editor.machine_at(start.size) == fresh[start.size]
  for _ in 0..16 {
    before = model.inputs()
    snapshots = editor.snapshot_frames()
    change(edit editor, edit model, if rng.below(2) == 0 { 4 } else { sizes.edit_limit }, edit rng)
    was = replace(edit fresh, fresh_run(model.inputs()))
    affected = first_affected(before, was, model.inputs(), fresh)
    expect editor.snapshot_frames() == snapshots.filter(frame => frame < affected)

    for _ in 0..rng.below(4) {
      frame = rng.below(fresh.size)
      if rng.below(2) == 0 { editor.move_to(frame) }
      expect editor.machine_at(frame) == fresh[frame]
      last = min(frame + 30, fresh.size - 1)
      expect editor.lag_marks(frame, last) == fresh[frame..last + 1].map(m => m.ignored_input())
    }

    expect editor.movie.current == model.current
    expect editor.movie.branches.size == model.versions.size
    for name, versions in model.versions {
      expect editor.movie.branches.get(name)?.list() == versions.last()
    }
  }
}

test "after any edits, and wherever the snapshots are, the doors are those of a fresh run" (
  seed: u64,
) {
  set_time_limit(120s)
  var rng = random.new(seed)
  start = plain.varied_inputs(edit rng)
  var editor = editor_with(start, [0, 1600, 8000, 1 << 20][rng.below(4)])
  var model = Model { versions: Map.of_pairs([("main", [[], start])]), current: "main" }
  for _ in 0..5 {
    editor.move_to(rng.below(editor.last_frame() + 1))
    _ = editor.machine_at(if rng.below(2) == 0 { editor.cursor } else { editor.last_frame() })
    change(edit editor, edit model, 4, edit rng)
    doors = plain.doors(fresh_run(model.inputs()))
    for level in 1..=3 { expect editor.door(level) == doors.get(level - 1) }
  }
}

test "the cursor follows an edit, and stays inside the run" {
  var editor = Editor.new(Movie.new(), 1 << 16)
  editor.branch("long")
  editor.apply(Splice { start: 0, count: 0, inputs: busy_inputs(50) })
  expect editor.cursor == 50
  editor.apply(Splice { start: 9, count: 5, inputs: [] })
  expect editor.cursor == 10
  editor.apply(Splice { start: 40, count: 5, inputs: [] })
  expect editor.cursor == 40
  editor.switch("main")
  expect editor.cursor == 0 and not editor.undo()
}

test "only the latest drop under a name comes back, and not while that name is taken" {
  var editor = Editor.new(Movie.new(), 0)
  expect editor.restore("main") fails :name_is_taken("main")
  expect editor.restore("a") fails :not_dropped("a")
  for held in [Buttons(1), Buttons(2)] {
    editor.branch("a")
    expect editor.restore("a") fails :name_is_taken("a")
    editor.apply(Splice { start: 0, count: 0, inputs: [held] })
    editor.switch("main")
    editor.drop("a")
  }

  editor.restore("a")
  editor.switch("a")
  expect editor.movie.inputs().list() == [2]
  expect editor.undo() and editor.last_frame() == 0 and not editor.undo()
}

test "an edit that would make the run too long is refused, and discards no snapshot" {
  longest = movie_file.decode("runedit 1\nbranch main\n{machine.max_frames} R\ncurrent main\n")
  var editor = Editor.new(longest, 1 << 20)
  _ = editor.machine_at(60)
  expect editor.apply(Splice { start: 30, count: 0, inputs: [16] }) fails :too_long
  expect editor.snapshot_frames().size == 60 and editor.movie == longest and not editor.undo()
}

test "a merge that replaces the longest branch is undone, and neither moves the cursor" {
  longest = "runedit 1\nbranch main\n{machine.max_frames} R\ncurrent main\n"
  (ours, theirs) = (movie_file.decode(longest), movie_file.decode(longest.replace(" R", " L")))
  var editor = Editor.new(ours, 1 << 20)
  editor.move_to(60)
  expect editor.adopt_merge(ours.merged(ours.branches, theirs))
    == Merged { before: ours, replaced: ["main"] }
  expect editor.movie == theirs and editor.cursor == 60
  expect editor.undo() and editor.movie == ours and editor.cursor == 60 and not editor.undo()
}

test "two merges in one save tell of each branch that either replaced, and of none that's renamed" {
  text = "runedit 1\nbranch a\n1 L\nbranch b\n1 R\nbranch c\n1 U\ncurrent a\n"
  base = movie_file.decode(text)
  ours = movie_file.decode(text.replace("1 L", "2 L"))
  first = movie_file.decode(text.replace("1 L", "3 L").replace("1 U", "3 U"))
  second = movie_file.decode(text.replace("1 L", "3 L").replace("1 R", "4 R").replace("1 U", "4 U"))
  var editor = Editor.new(ours, 0)
  earlier = editor.adopt_merge(editor.movie.merged(base.branches, first))
  later = editor.adopt_merge(editor.movie.merged(first.branches, second))
  expect editor.movie.current == "a-2"
  expect earlier.followed_by(later) == Merged { before: ours, replaced: ["b", "c"] }
}
