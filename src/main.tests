// These tests run the real main on a simulated machine.
import extra/tui
import server/scenarios {
  CommandResult, HostProcess, becomes_true, check_all_or_nothing, check_concurrent, main_host,
  read_file, run_command, start_command, write_file,
}
import ./samples { two_branches }

pub fn with_tool(scene: fn()) {
  scenarios.run(main, autostart: false, files: [("run", two_branches)], scene)
}

pub fn failed(exit_code: u8, message: Str) -> CommandResult {
  CommandResult { exit_code, stderr: "runedit: {message}\n" }
}

pub fn expect_printed(arguments: Str, lines: Str) {
  expect run_command(arguments) == CommandResult { stdout: "{lines}\n" }
}

test "edits are saved, and the next command sees them" with scenarios {
  with_tool(() => {
    expect run_command("new 'append 22' 'append 2 RB' 'branch b' 'press 23 A'") == CommandResult {}
    expect read_file("new")
      == "runedit 1\nbranch main\n22 -\n2 RB\nbranch b\n22 -\n1 RAB\n1 RB\ncurrent b\n"
    expect run_command("new --memory 4K --script -", input: "# look\nlist 22..23\n")
      == CommandResult { stdout: "  22 ...... ignored\n  23 .R..AB\n" }
  })
}

test "a script may have a byte-order mark and CR LF line endings" with scenarios {
  with_tool(() => {
    expect run_command("run -s -", input: "\u{feff}list 23\r\n\r\nlist 24\r")
      == CommandResult { stdout: "  23 .R....\n  24 .R....\n" }
  })
}

test "a script follows the arguments, and may have comments, small letters and no last newline"
    with scenarios {
  with_tool(() => {
    script = "\u{feff}# a short hop\r\nappend 2\r\n\r\nset 23 ar\r\nlist\r\nlist here"
    printed = """
        15 .R.... ignored
        16 .R.... ignored
        17 .R.... ignored
        18 .R.... ignored
        19 .R.... ignored
        20 .R.... ignored
        21 .R.... ignored
        22 .R.... ignored
      > 23 .R..A.
        24 .R....
        25 ......
        26 ......
      > 23 .R..A.
      """
    expect run_command("b.run 'append 24 r' -s -", input: script)
      == CommandResult { stdout: "{printed}\n" }
  })
}

const hundred_frames = "runedit 1\nbranch main\n100 RB\ncurrent main\n"

test "with no allowance, list and lag still follow an edit and its undo" with scenarios {
  with_tool(() => {
    write_file("a.run", hundred_frames)
    walk = "a.run --memory 0 'lag 1..60' 'lag 61..100' 'list 71..72' 'press 45..60 A' "
      + "'lag 61..100' 'list 71..72' undo 'list 92..94' lag"
    expect_printed(walk, """
      22 frames ignored input
      1..22
      22 frames ignored input
      72..93
        71 .R...B
        72 .R...B ignored
      0 frames ignored input
        71 .R...B
        72 .R...B
        92 .R...B ignored
        93 .R...B ignored
        94 .R...B
      44 frames ignored input
      1..22 72..93
      """)
  })
}

test "a new branch has no edit to undo, and the refusal leaves nothing printed" with scenarios {
  with_tool(() => {
    write_file("a.run", hundred_frames)
    expect run_command("a.run 'set 30 A' 'branch b' branches undo")
      == failed(1, "undo: this branch has no edit to undo")
  })
}

test "looking doesn't create a file" with scenarios {
  with_tool(() => {
    expect run_command("new branches") == CommandResult { stdout: "> main, 0 frames\n" }
    expect read_file("new") is none
  })
}

test "if one command is refused, none is saved" with scenarios {
  with_tool(() => {
    expect run_command("run show 'drop other' 'show 31'")
      == failed(1, "show 31: frame 31 is past the end, which is 30")
    expect read_file("run") == two_branches
  })
}

test "a script that's long enough for several cores prints nothing unless it's saved"
    with scenarios {
  with_tool(() => {
    script = "show\n".repeat(1500) + "drop other\n"
    expect run_command("run -s -", input: script + "show 31\n")
      == failed(1, "show 31: frame 31 is past the end, which is 30")
    expect read_file("run") == two_branches
    unsaved = run_command("no-folder/run 'branch other' 'switch main' -s -", input: script)
    expect unsaved.exit_code == 3 and unsaved.stdout == ""
  })
}

test "a file that isn't a run is left alone" with scenarios {
  with_tool(() => {
    write_file("notes", "milk\n")
    expect run_command("notes 'append 1'")
      == failed(2, "notes, line 1: this isn't a run that this version of runedit can read")
    expect read_file("notes") == "milk\n"
    expect run_command("run -s missing") == failed(2, "\"missing\": no such file or folder")
    expect run_command("run -m lots show").exit_code == 2
  })
}

test "a run that has a branch twice is refused at the second" with scenarios {
  with_tool(() => {
    write_file("bad.run", "runedit 1\nbranch main\n5 R\nbranch main\n2 L\ncurrent main\n")
    refused = run_command("bad.run 'append 1'")
    expect refused.exit_code == 2 and refused.stdout == "" and refused.stderr.contains("line 4")
  })
}

test "an allowance of 1T is refused before anything is saved, and 1G is allowed" with scenarios {
  with_tool(() => {
    refused = run_command("new --memory 1T 'append 5 R'")
    expect refused.exit_code == 2 and refused.stdout == "" and refused.stderr.contains("1G")
    expect read_file("new") is none
    expect run_command("new --memory 1G branches") == CommandResult { stdout: "> main, 0 frames\n" }
  })
}

const too_large = ["1073741825", "1048577K", "1025M", "1.1G", "2GiB", "99999999999999999999"]

test "any allowance over 1G is refused, however it's written and whatever is to be run"
    with scenarios {
  size = each(too_large)
  work = each("", "'append 5 R'", "'append 5 R' snapshots", "-s missing")
  with_tool(() => {
    refused = run_command("run --memory {size} {work}")
    expect refused.exit_code == 2 and refused.stdout == "" and refused.stderr.contains("most 1G")
    expect read_file("run") == two_branches
  })
}

fn expect_repeat_refused(arguments: Str, option: Str) {
  with_tool(() => {
    write_file("one", "append 3 R\n")
    write_file("two", "append 7 L\nbranches\n")
    refused = run_command("run 'append 1' {arguments}")
    expect refused.exit_code == 2 and refused.stdout == ""
    expect refused.stderr.contains("{option} was given twice")
    expect read_file("run") == two_branches and read_file("a") is none and read_file("b") is none
  })
}

test "a second script is refused, however each is spelled" with scenarios {
  spellings = ["-s ", "-s", "--script ", "--script="]
  scripts = "{each(spellings)}one --export a {each(spellings)}{each("one", "two", "-")}"
  expect_repeat_refused(scripts, "--script")
}

test "a second export is refused, however each is spelled" with scenarios {
  spellings = ["--export ", "--export="]
  expect_repeat_refused("{each(spellings)}a -s one {each(spellings)}{each("a", "b")}", "--export")
}

test "of several allowances, just the last counts" with scenarios {
  with_tool(() => {
    expect run_command("run -m {each("1K", "1T")} --memory 2K snapshots").stdout
      .contains("of 2,048 bytes")
  })
}

test "an allowance of 0 takes no snapshots, even after one that's too large" with scenarios {
  with_tool(() => {
    write_file("a.run", hundred_frames)
    expect_printed(
      "a.run -m 1T --memory 0 'goto end' snapshots",
      "0 snapshots in 0 of 0 bytes\n100 frames played so far",
    )
  })
}

test "a count that's too large is refused, and nothing is saved" with scenarios {
  with_tool(() => {
    expect run_command("run 'append 5 R' 'insert 1 10000001 R'")
      == failed(1, "insert 1 10000001 R: add at most 10,000,000 frames at a time")
    expect read_file("run") == two_branches
  })
}

test "a dropped branch comes back last with its undo history, until the program ends"
    with scenarios {
  with_tool(() => {
    made = "'append 30 R' 'branch best' 'append 4 RA' 'set 25 L' 'branch other' 'switch main'"
    restored = "'goto 26' 'drop best' 'restore best' branches 'list 25..26'"
    undone = "'switch best' 'list 25..26' undo 'list 25..26' undo branches"
    printed = """
      > main, 30 frames
        other, 34 frames
        best, 34 frames
        25 .R....
      > 26 .R....
        25 L.....
      > 26 .R....
      > 25 .R....
        26 .R....
        main, 30 frames
        other, 34 frames
      > best, 30 frames
      """
    expect run_command("b {made} {restored} {undone}") == CommandResult { stdout: "{printed}\n" }
    expect run_command("b 'drop other' 'branch other' 'restore other'")
      == failed(1, "restore other: there's already a branch named other")

    twice = "'drop other' 'branch other' 'append 7' 'switch main' 'drop other'"
    expect run_command("b {twice} 'restore other' 'drop best' branches")
      == CommandResult { stdout: "> main, 30 frames\n  other, 37 frames\n" }
    expect run_command("b 'restore best'")
      == failed(1, "restore best: no branch named best was dropped")
  })
}

test "an edit is saved even if nobody reads the output" with scenarios {
  with_tool(() => {
    process = start_command("run show 'drop other'")
    process.close_output()
    expect process.wait_for_exit(1m) == 141
    expect read_file("run") == "runedit 1\nbranch main\n30 R\ncurrent main\n"
  })
}

test "whatever fails, the file holds the old run or the new one" with scenarios {
  with_tool(() => check_all_or_nothing("run 'set 3..4 A'", reads: ["run branches 'list 1..end'"]))
}

table Concurrent | arguments: Str {
  insert         | "run 'insert 1 2 L'"
  branch         | "run 'branch third' 'delete 1'"
  read           | "run branches"
}

test "two commands at once act as if one ran after the other" with scenarios {
  (first, second) = (each(Concurrent.all), each(Concurrent.all))
  with_tool(() => check_concurrent(first.arguments, second.arguments, busy: ["changed meanwhile"]))
}

fn on_screen(process: HostProcess) -> Text {
  var pane = tui.Pane.new(80, 24, 0)
  _ = pane.push(process.terminal_output().bytes)
  pane.frame(0).text()
}

// Types the keys, and waits for the screen to show the text.
fn press(process: HostProcess, keys: Str, expected: Str) {
  process.type_text(keys)
  expect becomes_true(1s, () => on_screen(process).contains(expected))
}

test "the full-screen editor saves as it goes, and however it's ended" with scenarios {
  with_tool(() => {
    process = start_command("run", has_terminal: true)
    press(process, ":goto 30\ra", "frame 30 of 30, .R..A.")
    expect becomes_true(1s, () => read_file("run") == two_branches.replace("30 R", "29 R\n1 RA"))
    press(process, "x", "frame 29 of 29")
    match each(0..3) {
      0 => process.type_text("q")
      1 => process.type_text("\x03")
      else => process.signal(:hup)
    }

    expect process.wait_for_exit(10s) is not none
    expect read_file("run") == two_branches.replace("30 R", "29 R")
  })
}

test "with no commands and no terminal, it says what it needs" with scenarios {
  with_tool(() => {
    ended = run_command("run")
    expect ended.exit_code == 2 and ended.stderr.contains("give some commands, or use a terminal")
  })
}

test "two full-screen editors that change the same branch lose nothing" with scenarios {
  with_tool(() => {
    first = start_command("run", has_terminal: true)
    second = start_command("run", has_terminal: true)
    press(first, "", "frame 23 of 30")
    press(second, "", "frame 23 of 30")
    press(first, "x", "frame 23 of 29")
    expect becomes_true(1s, () => read_file("run") != two_branches)
    press(second, "xx", "You're on the branch main-2")
    press(second, "x", "main-2: frame 23 of 27")
    press(first, "x", "main: frame 23 of 28")
    for process in [first, second] { process.type_text("q") }
    for process in [first, second] { expect process.wait_for_exit(10s) == 0 }
    expect run_command("run 'switch other' branches").stdout
      == "  main, 28 frames\n> other, 5 frames\n  main-2, 27 frames\n"
  })
}

test "an edit can be undone after it's merged with another editor's new branch" with scenarios {
  with_tool(() => {
    process = start_command("run", has_terminal: true)
    press(process, "", "frame 23 of 30")
    expect run_command("run 'switch other' 'branch third'") == CommandResult {}
    press(process, ":delete 5..end\r", "Merged with changes from elsewhere")
    process.type_text("zq")
    expect process.wait_for_exit(10s) == 0
    expect read_file("run") == two_branches.replace("current", "branch third\n5 A\ncurrent")
  })
}

const forty_frames = "runedit 1\nbranch main\n40 R\ncurrent main\n"

test "if an older file is copied over my saved edits, undo brings them back" with scenarios {
  with_tool(() => {
    write_file("run", forty_frames)
    process = start_command("run", has_terminal: true)
    press(process, "a", "frame 23 of 40, .R..A.")
    edited = forty_frames.replace("40 R", "22 R\n1 RA\n17 R")
    expect becomes_true(1s, () => read_file("run") == edited)
    write_file("run", forty_frames)
    press(process, "\t", "frame 23 of 40, .R....")
    press(process, "", "Merged. You're on main. In main, undo brings your version back.")
    press(process, "z", "frame 23 of 40, .R..A.")
    expect becomes_true(1s, () => read_file("run") == edited)
    press(process, "z", "frame 23 of 40, .R....")
    press(process, "z", "no edit to undo")
  })
}

test "if a merge replaces a branch as the editor ends, my version is printed" with scenarios {
  with_tool(() => {
    process = start_command("run", has_terminal: true)
    press(process, "x", "frame 23 of 29")
    expect becomes_true(1s, () => read_file("run") == two_branches.replace("30 R", "29 R"))
    write_file("run", two_branches)
    process.type_text("\tq")
    expect process.wait_for_exit(10s) == 0
    expect read_file("run") == two_branches.replace("current main", "current other")
    expect on_screen(process).contains("29 R")
  })
}

test "a merge that changes nothing here has no notice" with scenarios {
  with_tool(() => {
    process = start_command("run", has_terminal: true)
    press(process, "", "frame 23 of 30")
    expect run_command("run 'switch other'") == CommandResult {}
    press(process, "x", "frame 23 of 29")
    expect becomes_true(1s, () => read_file("run") == two_branches.replace("30 R", "29 R"))
    expect not becomes_true(1s, () => on_screen(process).contains("Merged"))
  })
}

test "if the last save merges and then fails, the run is printed as it was before" with scenarios {
  with_tool(() => {
    process = start_command("run", has_terminal: true)
    press(process, "", "frame 23 of 30")
    write_file("run", two_branches.replace("5 A", "7 L"))
    main_host().edit_disk(disk => { disk.syncs_before_failure = 0 })
    process.type_text("xq")
    expect process.wait_for_exit(10s) == 3
    expect on_screen(process).contains("29 R") and on_screen(process).contains("5 A")
  })
}

test "a drop that has been saved can be restored, and is merged like a new branch" with scenarios {
  with_tool(() => {
    process = start_command("run", has_terminal: true)
    press(process, ":drop other\r", ":restore other")
    expect becomes_true(
      1s,
      () => read_file("run") == "runedit 1\nbranch main\n30 R\ncurrent main\n",
    )
    press(process, "", ":restore other")
    expect run_command("run 'branch other'") == CommandResult {}
    press(process, ":restore other\r", "Merged with changes from elsewhere")
    process.type_text("q")
    expect process.wait_for_exit(10s) == 0
    expect run_command("run branches").stdout
      == "> main, 30 frames\n  other, 30 frames\n  other-2, 5 frames\n"
  })
}

test "a run that can't be saved is printed" with scenarios {
  with_tool(() => {
    process = start_command("run", has_terminal: true)
    press(process, "", "frame 23 of 30")
    write_file("run", "half of a hand edit")
    press(process, "x", "can't save: the file was changed meanwhile")
    press(process, "q", "29 R")
    expect process.wait_for_exit(10s) == 3 and read_file("run") == "half of a hand edit"
  })
}

test "an undo isn't lost if the save before it failed after it had replaced the file"
    with scenarios {
  with_tool(() => {
    process = start_command("run", has_terminal: true)
    press(process, "", "frame 23 of 30")

    // The new file is synced and renamed, and then its folder can't be synced.
    main_host().edit_disk(disk => { disk.syncs_before_failure = 1 })
    press(process, ":delete 5..end\r", "can't save")
    expect read_file("run") == two_branches.replace("30 R", "4 R")
    press(process, "z", "frame 30 of 30")
    main_host().edit_disk(disk => { disk.syncs_before_failure = none })
    process.type_text("q")
    expect process.wait_for_exit(10s) == 0 and read_file("run") == two_branches
  })
}

test "the warning that it can't save goes with no key, once a retry has worked" with scenarios {
  with_tool(() => {
    process = start_command("run", has_terminal: true)
    press(process, ":goto 30\r", "frame 30 of 30")
    main_host().edit_disk(disk => { disk.denied = ["run"] })
    press(process, "a", "can't save")
    main_host().edit_disk(disk => { disk.denied = [] })
    expect becomes_true(1s, () => read_file("run") == two_branches.replace("30 R", "29 R\n1 RA"))
    expect becomes_true(100ms, () => not on_screen(process).contains("can't save"))
  })
}
