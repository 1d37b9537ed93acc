import random
import system { FakeDisk }
import ./movie
import ./samples { branch_commands, small_edits, two_branches }

// A full-screen editor without its screen.
data Sitting { file: RunFile, state: App }

fn Sitting.on(branch: Str) -> Sitting {
  file = RunFile.open("run")
  var state = App.new(Editor.new(file.movie(), 0))
  state.run("switch {branch}")
  Sitting { file, state }
}

fn Sitting.save(edit self) -> Bool { autosave(edit @file, edit @state) }
fn Sitting.movie(self) -> read movie.Movie { @state.editor.movie }

test "whichever saves fail, two editors on their own branches each keep just what they made" (
  seed: u64,
) with Fs, Disk, FileInfo, FileControl = FakeDisk.new() {
  var rng = random.new(seed)
  io.save("run", two_branches)
  var sittings = [Sitting.on("main"), Sitting.on("other")]
  for _ in 0..20 {
    edit sitting = sittings[rng.below(2)]
    if rng.below(4) > 0 { sitting.state.run(small_edits[rng.below(small_edits.size)]) }
    made = copy sitting.movie()
    Fs.failing_changes = [rng.below(10)]
    _ = sitting.save()
    expect sitting.movie().current == made.current and sitting.movie().inputs() == made.inputs()
    expect sitting.movie().branches.size == 2
  }

  Fs.failing_changes = []
  made = Map.of(sittings, sitting => (sitting.movie().current, copy sitting.movie().inputs()))
  for edit sitting in sittings { expect sitting.save() }
  expect RunFile.open("run").movie().branches == made
}

// The bottom row of the screen.
fn Sitting.status(self) -> Text {
  var desk = screen.Desk.showing(@state)
  desk.type("")[23]
}

test "the screen says that it can't save just while saves fail, and no save loses a message" (
  seed: u64,
) with Fs, Disk, FileInfo, FileControl = FakeDisk.new() {
  set_time_limit(120s)
  var rng = random.new(seed)
  io.save("run", two_branches)
  var sittings = [Sitting.on("main"), Sitting.on("main")]
  var messages = [sittings[0].status(), sittings[1].status()]
  for _ in 0..12 {
    at = rng.below(2)
    edit sitting = sittings[at]
    if rng.below(2) == 0 {
      expect sitting.state.press(:char(['a', 'x', 'z'][rng.below(3)]))
      messages[at] = sitting.status()
    } else if rng.below(4) == 0 {
      sitting.state.run("switch nowhere")
      messages[at] = "there's no branch named nowhere"
      expect sitting.status() == messages[at]
    }

    (before, versions_before) = (copy sitting.movie(), sitting.all_versions())
    Fs.failing_changes = if rng.below(2) == 0 { [rng.below(6)] } else { [] }
    is_saved = sitting.save()
    (current, versions_after) = (sitting.movie().current, sitting.all_versions())
    replaced =
      before.branches.keys().filter(name => { versions_after[name][1..] == versions_before[name] })

    if not replaced.is_empty() {
      messages[at] =
        "Merged. You're on {current}. In {replaced.join(", ")}, undo brings your version back."
    } else if sitting.movie() != before {
      messages[at] = "Merged with changes from elsewhere. You're on the branch {current}."
    }

    status = sitting.status()
    expect status.contains("can't save") == not is_saved
    if is_saved { expect status == messages[at] }
  }
}

// The inputs that a branch has now, and then those that each undo would bring back.
fn versions(from: Editor, branch: movie.Name) -> List<List<u8>> {
  var rewinding = copy from, found = List<List<u8>>()
  rewinding.switch(branch)
  loop {
    found.push(rewinding.movie.inputs().list().map(held => u8(held)))
    if not rewinding.undo() { return found }
  }
}

fn Sitting.all_versions(self) -> Map<movie.Name, List<List<u8>>> {
  Map.of(@movie().branches.keys(), name => (name, versions(@state.editor, name)))
}

test "whoever wrote the file, a save leaves each branch at most one undo from what it was" (
  seed: u64,
) with Fs, Disk, FileInfo, FileControl = FakeDisk.new() {
  var rng = random.new(seed), copies = List<List<u8>>()
  io.save("run", two_branches)
  var sittings = [Sitting.on("main"), Sitting.on("main")]
  for _ in 0..12 {
    copies.push(io.read("run"))
    if rng.below(4) == 0 { io.save("run", copies[rng.below(copies.size)]) }
    edit sitting = sittings[rng.below(2)]
    for _ in 0..rng.below(5) {
      choices = if rng.below(3) == 0 { branch_commands } else { small_edits }
      sitting.state.run(choices[rng.below(choices.size)])
    }

    (ours, base) = (copy sitting.movie().branches, copy sitting.file.movie().branches)
    theirs = copy RunFile.open("run").movie().branches
    before = sitting.all_versions()
    expect sitting.save()
    after = sitting.all_versions()
    for name, inputs in ours {
      if theirs.get(name) is none or theirs[name] == inputs or theirs.get(name) == base.get(name) {
        expect after[name] == before[name]
      } else if base.get(name) != inputs {
        expect after.any((other, kept) => not ours.has(other) and kept == before[name])
      } else {
        expect sitting.movie().branches[name] == theirs[name] and after[name][1..] == before[name]
      }
    }
  }
}

test "through any saves and merges, a restore brings back just what this editor last dropped" (
  seed: u64,
) with Fs, Disk, FileInfo, FileControl = FakeDisk.new() {
  var rng = random.new(seed)
  io.save("run", two_branches)
  var sittings = [Sitting.on("main"), Sitting.on("other")]
  var drops = List.filled(2, Map<movie.Name, List<List<u8>>>())
  for _ in 0..40 {
    at = rng.below(2)
    edit sitting = sittings[at]
    name = movie.Name(["main", "other", "third"][rng.below(3)])
    var expected = sitting.all_versions()
    match rng.below(7) {
      0 => sitting.state.run(small_edits[rng.below(small_edits.size)])
      1 => sitting.state.run("{if expected.has(name) { "switch" } else { "branch" }} {name}")
      2 | 3 => {
        sitting.state.run("drop {name}")
        if expected.has(name) and name != sitting.movie().current {
          drops[at][name] = expected[name]
        }
      }
      4 | 5 => {
        sitting.state.run("restore {name}")
        if not expected.has(name) and drops[at].has(name) { expected[name] = drops[at][name] }
        expect sitting.all_versions().entry_list() == expected.entry_list()
      }
      else => {
        Fs.failing_changes = [rng.below(20)]
        if sitting.save() { expect RunFile.open("run").movie() == sitting.movie() }
      }
    }
  }
}
