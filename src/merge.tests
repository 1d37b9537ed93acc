// What the full-screen editor does when something else has changed its file.
import io
import random
import system { FakeDisk }
import server/scenarios {
  CommandResult, becomes_true, main_host, read_file, run_command, start_command, write_file,
}
import ./full_screen { Sitting, on_screen, press }
import ./main { with_tool }
import ./movie
import ./samples { branch_commands, small_edits, two_branches }
import ./storage { RunFile }

test "two full-screen editors that change the same branch lose nothing" with scenarios {
  with_tool(() => {
    first = start_command("run", has_terminal: true)
    second = start_command("run", has_terminal: true)
    press(first, "", "frame 23 of 30")
    press(second, "", "frame 23 of 30")
    press(first, "x", "frame 23 of 29")
    expect becomes_true(1s, () => read_file("run") != two_branches)
    press(second, "xx", "You're on the branch main-2")
    press(second, "x", "main-2: frame 23 of 27")
    press(first, "x", "main: frame 23 of 28")
    for process in [first, second] { process.type_text("q") }
    for process in [first, second] { expect process.wait_for_exit(10s) == 0 }
    expect run_command("run 'switch other' branches").stdout
      == "  main, 28 frames\n> other, 5 frames\n  main-2, 27 frames\n"
  })
}

test "an edit can be undone after it's merged with another editor's new branch" with scenarios {
  with_tool(() => {
    process = start_command("run", has_terminal: true)
    press(process, "", "frame 23 of 30")
    expect run_command("run 'switch other' 'branch third'") == CommandResult {}
    press(process, ":delete 5..end\r", "Merged with changes from elsewhere")
    process.type_text("zq")
    expect process.wait_for_exit(10s) == 0
    expect read_file("run") == two_branches.replace("current", "branch third\n5 A\ncurrent")
  })
}

const forty_frames = "runedit 1\nbranch main\n40 R\ncurrent main\n"

test "if an older file is copied over my saved edits, undo brings them back" with scenarios {
  with_tool(() => {
    write_file("run", forty_frames)
    process = start_command("run", has_terminal: true)
    press(process, "a", "frame 23 of 40, .R..A.")
    edited = forty_frames.replace("40 R", "22 R\n1 RA\n17 R")
    expect becomes_true(1s, () => read_file("run") == edited)
    write_file("run", forty_frames)
    press(process, "\t", "frame 23 of 40, .R....")
    press(process, "", "Merged. You're on main. In main, undo brings your version back.")
    press(process, "z", "frame 23 of 40, .R..A.")
    expect becomes_true(1s, () => read_file("run") == edited)
    press(process, "z", "frame 23 of 40, .R....")
    press(process, "z", "no edit to undo")
  })
}

test "if a merge replaces a branch as the editor ends, my version is printed" with scenarios {
  with_tool(() => {
    process = start_command("run", has_terminal: true)
    press(process, "x", "frame 23 of 29")
    expect becomes_true(1s, () => read_file("run") == two_branches.replace("30 R", "29 R"))
    write_file("run", two_branches)
    process.type_text("\tq")
    expect process.wait_for_exit(10s) == 0
    expect read_file("run") == two_branches.replace("current main", "current other")
    expect on_screen(process).contains("29 R")
  })
}

test "a merge that changes nothing here has no notice" with scenarios {
  with_tool(() => {
    process = start_command("run", has_terminal: true)
    press(process, "", "frame 23 of 30")
    expect run_command("run 'switch other'") == CommandResult {}
    press(process, "x", "frame 23 of 29")
    expect becomes_true(1s, () => read_file("run") == two_branches.replace("30 R", "29 R"))
    expect not becomes_true(1s, () => on_screen(process).contains("Merged"))
  })
}

test "if the last save merges and then fails, the run is printed as it was before" with scenarios {
  with_tool(() => {
    process = start_command("run", has_terminal: true)
    press(process, "", "frame 23 of 30")
    write_file("run", two_branches.replace("5 A", "7 L"))
    main_host().edit_disk(disk => { disk.syncs_before_failure = 0 })
    process.type_text("xq")
    expect process.wait_for_exit(10s) == 3
    expect on_screen(process).contains("29 R") and on_screen(process).contains("5 A")
  })
}

test "a drop that has been saved can be restored, and is merged like a new branch" with scenarios {
  with_tool(() => {
    process = start_command("run", has_terminal: true)
    press(process, ":drop other\r", ":restore other")
    expect becomes_true(
      1s,
      () => read_file("run") == "runedit 1\nbranch main\n30 R\ncurrent main\n",
    )
    press(process, "", ":restore other")
    expect run_command("run 'branch other'") == CommandResult {}
    press(process, ":restore other\r", "Merged with changes from elsewhere")
    process.type_text("q")
    expect process.wait_for_exit(10s) == 0
    expect run_command("run branches").stdout
      == "> main, 30 frames\n  other, 30 frames\n  other-2, 5 frames\n"
  })
}

test "whichever saves fail, two editors on their own branches each keep just what they made" (
  seed: u64,
) with Fs, Disk, FileInfo, FileControl = FakeDisk.new() {
  var rng = random.new(seed)
  io.save("run", two_branches)
  var sittings = [Sitting.on("main"), Sitting.on("other")]
  for _ in 0..20 {
    edit sitting = sittings[rng.below(2)]
    if rng.below(4) > 0 { sitting.state.run(small_edits[rng.below(small_edits.size)]) }
    made = copy sitting.movie()
    Fs.failing_changes = [rng.below(10)]
    _ = sitting.save()
    expect sitting.movie().current == made.current and sitting.movie().inputs() == made.inputs()
    expect sitting.movie().branches.size == 2
  }

  Fs.failing_changes = []
  made = Map.of(sittings, sitting => (sitting.movie().current, copy sitting.movie().inputs()))
  for edit sitting in sittings { expect sitting.save() }
  expect RunFile.open("run").movie().branches == made
}

test "whoever wrote the file, a save leaves each branch at most one undo from what it was" (
  seed: u64,
) with Fs, Disk, FileInfo, FileControl = FakeDisk.new() {
  var rng = random.new(seed), copies = List<List<u8>>()
  io.save("run", two_branches)
  var sittings = [Sitting.on("main"), Sitting.on("main")]
  for _ in 0..12 {
    copies.push(io.read("run"))
    if rng.below(4) == 0 { io.save("run", copies[rng.below(copies.size)]) }
    edit sitting = sittings[rng.below(2)]
    for _ in 0..rng.below(5) {
      choices = if rng.below(3) == 0 { branch_commands } else { small_edits }
      sitting.state.run(choices[rng.below(choices.size)])
    }

    (ours, base) = (copy sitting.movie().branches, copy sitting.file.movie().branches)
    theirs = copy RunFile.open("run").movie().branches
    before = sitting.all_versions()
    expect sitting.save()
    after = sitting.all_versions()
    for name, inputs in ours {
      if theirs.get(name) is none or theirs[name] == inputs or theirs.get(name) == base.get(name) {
        expect after[name] == before[name]
      } else if base.get(name) != inputs {
        expect after.any((other, kept) => not ours.has(other) and kept == before[name])
      } else {
        expect sitting.movie().branches[name] == theirs[name] and after[name][1..] == before[name]
      }
    }
  }
}

test "through any saves and merges, a restore brings back just what this editor last dropped" (
  seed: u64,
) with Fs, Disk, FileInfo, FileControl = FakeDisk.new() {
  var rng = random.new(seed)
  io.save("run", two_branches)
  var sittings = [Sitting.on("main"), Sitting.on("other")]
  var drops = List.filled(2, Map<movie.Name, List<List<u8>>>())
  for _ in 0..40 {
    at = rng.below(2)
    edit sitting = sittings[at]
    name = movie.Name(["main", "other", "third"][rng.below(3)])
    var expected = sitting.all_versions()
    match rng.below(7) {
      0 => sitting.state.run(small_edits[rng.below(small_edits.size)])
      1 => sitting.state.run("{if expected.has(name) { "switch" } else { "branch" }} {name}")
      2 | 3 => {
        sitting.state.run("drop {name}")
        if expected.has(name) and name != sitting.movie().current {
          drops[at][name] = expected[name]
        }
      }
      4 | 5 => {
        sitting.state.run("restore {name}")
        if not expected.has(name) and drops[at].has(name) { expected[name] = drops[at][name] }
        expect sitting.all_versions().entry_list() == expected.entry_list()
      }
      else => {
        Fs.failing_changes = [rng.below(20)]
        if sitting.save() { expect RunFile.open("run").movie() == sitting.movie() }
      }
    }
  }
}
