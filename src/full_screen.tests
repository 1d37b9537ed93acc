// Saving in the full-screen editor. merge.tests has its merges, and uses the helpers here.
import random
import system { FakeDisk }
import extra/tui
import server/scenarios {
  HostProcess, becomes_true, main_host, read_file, run_command, start_command, write_file,
}
import ./main { with_tool }
import ./movie
import ./samples { two_branches }

pub fn on_screen(process: HostProcess) -> Text {
  var pane = tui.Pane.new(80, 24, 0)
  _ = pane.push(process.terminal_output().bytes)
  pane.frame(0).text()
}

// Types the keys, and waits for the screen to show the text.
pub fn press(process: HostProcess, keys: Str, expected: Str) {
  process.type_text(keys)
  expect becomes_true(1s, () => on_screen(process).contains(expected))
}

test "the full-screen editor saves as it goes, and however it's ended" with scenarios {
  with_tool(() => {
    process = start_command("run", has_terminal: true)
    press(process, ":goto 30\ra", "frame 30 of 30, .R..A.")
    expect becomes_true(1s, () => read_file("run") == two_branches.replace("30 R", "29 R\n1 RA"))
    press(process, "x", "frame 29 of 29")
    match each(0..3) {
      0 => process.type_text("q")
      1 => process.type_text("\x03")
      else => process.signal(:hup)
    }

    expect process.wait_for_exit(10s) is not none
    expect read_file("run") == two_branches.replace("30 R", "29 R")
  })
}

test "with no commands and no terminal, the editor says what it needs" with scenarios {
  with_tool(() => {
    ended = run_command("run")
    expect ended.exit_code == 2 and ended.stderr.contains("give some commands, or use a terminal")
  })
}

test "a run that can't be saved is printed" with scenarios {
  with_tool(() => {
    process = start_command("run", has_terminal: true)
    press(process, "", "frame 23 of 30")
    write_file("run", "half of a hand edit")
    press(process, "x", "can't save: the file was changed meanwhile")
    press(process, "q", "29 R")
    expect process.wait_for_exit(10s) == 3 and read_file("run") == "half of a hand edit"
  })
}

test "an undo isn't lost if the save before it failed after it had replaced the file"
    with scenarios {
  with_tool(() => {
    process = start_command("run", has_terminal: true)
    press(process, "", "frame 23 of 30")

    // The new file is synced and renamed, and then its folder can't be synced.
    main_host().edit_disk(disk => { disk.syncs_before_failure = 1 })
    press(process, ":delete 5..end\r", "can't save")
    expect read_file("run") == two_branches.replace("30 R", "4 R")
    press(process, "z", "frame 30 of 30")
    main_host().edit_disk(disk => { disk.syncs_before_failure = none })
    process.type_text("q")
    expect process.wait_for_exit(10s) == 0 and read_file("run") == two_branches
  })
}

test "the warning that it can't save goes with no key, once a retry has worked" with scenarios {
  with_tool(() => {
    process = start_command("run", has_terminal: true)
    press(process, ":goto 30\r", "frame 30 of 30")
    main_host().edit_disk(disk => { disk.denied = ["run"] })
    press(process, "a", "can't save")
    main_host().edit_disk(disk => { disk.denied = [] })
    expect becomes_true(1s, () => read_file("run") == two_branches.replace("30 R", "29 R\n1 RA"))
    expect becomes_true(100ms, () => not on_screen(process).contains("can't save"))
  })
}

// A full-screen editor without its screen.
pub data Sitting { file: RunFile, state: App }

pub fn Sitting.on(branch: Str) -> Sitting {
  file = RunFile.open("run")
  var state = App.new(Editor.new(file.movie(), 0))
  state.run("switch {branch}")
  Sitting { file, state }
}

pub fn Sitting.save(edit self) -> Bool { autosave(edit @file, edit @state) }
pub fn Sitting.movie(self) -> read movie.Movie { @state.editor.movie }

// The bottom row of the screen.
fn Sitting.status(self) -> Text {
  var desk = screen.Desk.showing(@state)
  desk.type("")[23]
}

// The inputs that a branch has now, and then those that each undo would bring back.
fn versions(from: Editor, branch: movie.Name) -> List<List<u8>> {
  var rewinding = copy from, found = List<List<u8>>()
  rewinding.switch(branch)
  loop {
    found.push(rewinding.movie.inputs().list().map(held => u8(held)))
    if not rewinding.undo() { return found }
  }
}

pub fn Sitting.all_versions(self) -> Map<movie.Name, List<List<u8>>> {
  Map.of(@movie().branches.keys(), name => (name, versions(@state.editor, name)))
}

test "the screen says that it can't save just while saves fail, and no save loses a message" (
  seed: u64,
) with Fs, Disk, FileInfo, FileControl = FakeDisk.new() {
  set_time_limit(120s)
  var rng = random.new(seed)
  io.save("run", two_branches)
  var sittings = [Sitting.on("main"), Sitting.on("main")]
  var messages = [sittings[0].status(), sittings[1].status()]
  for _ in 0..12 {
    at = rng.below(2)
    edit sitting = sittings[at]
    if rng.below(2) == 0 {
      expect sitting.state.press(:char(['a', 'x', 'z'][rng.below(3)]))
      messages[at] = sitting.status()
    } else if rng.below(4) == 0 {
      sitting.state.run("switch nowhere")
      messages[at] = "there's no branch named nowhere"
      expect sitting.status() == messages[at]
    }

    (before, versions_before) = (copy sitting.movie(), sitting.all_versions())
    Fs.failing_changes = if rng.below(2) == 0 { [rng.below(6)] } else { [] }
    is_saved = sitting.save()
    (current, versions_after) = (sitting.movie().current, sitting.all_versions())
    replaced =
      before.branches.keys().filter(name => { versions_after[name][1..] == versions_before[name] })

    if not replaced.is_empty() {
      messages[at] =
        "Merged. You're on {current}. In {replaced.join(", ")}, undo brings your version back."
    } else if sitting.movie() != before {
      messages[at] = "Merged with changes from elsewhere. You're on the branch {current}."
    }

    status = sitting.status()
    expect status.contains("can't save") == not is_saved
    if is_saved { expect status == messages[at] }
  }
}
