// Options, scripts and saving, through the real main on a simulated machine. levels.tests,
// export.tests, full_screen.tests and merge.tests run it too, with the helpers here.
import server/scenarios {
  CommandResult, check_all_or_nothing, check_concurrent, read_file, run_command, start_command,
  write_file,
}
import ./samples { two_branches }

pub fn with_tool(scene: fn()) {
  scenarios.run(main, autostart: false, files: [("run", two_branches)], scene)
}

pub fn failed(exit_code: u8, message: Str) -> CommandResult {
  CommandResult { exit_code, stderr: "runedit: {message}\n" }
}

pub fn expect_printed(arguments: Str, lines: Str) {
  expect run_command(arguments) == CommandResult { stdout: "{lines}\n" }
}

test "edits are saved, and the next command sees them" with scenarios {
  with_tool(() => {
    expect run_command("new 'append 22' 'append 2 RB' 'branch b' 'press 23 A'") == CommandResult {}
    expect read_file("new")
      == "runedit 1\nbranch main\n22 -\n2 RB\nbranch b\n22 -\n1 RAB\n1 RB\ncurrent b\n"
    expect run_command("new --memory 4K --script -", input: "# look\nlist 22..23\n")
      == CommandResult { stdout: "  22 ...... ignored\n  23 .R..AB\n" }
  })
}

test "the example in README.md prints what it shows" with scenarios {
  with_tool(() => {
    expect_printed(
      "hop.run 'append 100 RB' splits lag",
      """
        level 1: 1..100, 100 frames, 44 ignored, first death on 71, unfinished
        44 frames ignored input
        1..22 72..93
        """,
    )
    expect_printed(
      "hop.run 'branch jump' 'press 64 A' 'list 63..65' splits",
      """
          63 .R...B
        > 64 .R..AB
          65 .R...B
        level 1: 1..100, 100 frames, 22 ignored, unfinished
        """,
    )
  })
}

test "a script may have a byte-order mark and CR LF line endings" with scenarios {
  with_tool(() => {
    expect run_command("run -s -", input: "\u{feff}list 23\r\n\r\nlist 24\r")
      == CommandResult { stdout: "  23 .R....\n  24 .R....\n" }
  })
}

test "a script follows the arguments, and may have comments, small letters and no last newline"
    with scenarios {
  with_tool(() => {
    script = "\u{feff}# a short hop\r\nappend 2\r\n\r\nset 23 ar\r\nlist\r\nlist here"
    printed = """
        15 .R.... ignored
        16 .R.... ignored
        17 .R.... ignored
        18 .R.... ignored
        19 .R.... ignored
        20 .R.... ignored
        21 .R.... ignored
        22 .R.... ignored
      > 23 .R..A.
        24 .R....
        25 ......
        26 ......
      > 23 .R..A.
      """
    expect run_command("b.run 'append 24 r' -s -", input: script)
      == CommandResult { stdout: "{printed}\n" }
  })
}

const hundred_frames = "runedit 1\nbranch main\n100 RB\ncurrent main\n"

test "with no allowance, list and lag still follow an edit and its undo" with scenarios {
  with_tool(() => {
    write_file("a.run", hundred_frames)
    walk = "a.run --memory 0 'lag 1..60' 'lag 61..100' 'list 71..72' 'press 45..60 A' "
      + "'lag 61..100' 'list 71..72' undo 'list 92..94' lag"
    expect_printed(walk, """
      22 frames ignored input
      1..22
      22 frames ignored input
      72..93
        71 .R...B
        72 .R...B ignored
      0 frames ignored input
        71 .R...B
        72 .R...B
        92 .R...B ignored
        93 .R...B ignored
        94 .R...B
      44 frames ignored input
      1..22 72..93
      """)
  })
}

test "a new branch has no edit to undo, and the refusal leaves nothing printed" with scenarios {
  with_tool(() => {
    write_file("a.run", hundred_frames)
    expect run_command("a.run 'set 30 A' 'branch b' branches undo")
      == failed(1, "undo: this branch has no edit to undo")
  })
}

test "looking doesn't create a file" with scenarios {
  with_tool(() => {
    expect run_command("new branches") == CommandResult { stdout: "> main, 0 frames\n" }
    expect read_file("new") is none
  })
}

test "if one command is refused, none is saved" with scenarios {
  with_tool(() => {
    expect run_command("run show 'drop other' 'show 31'")
      == failed(1, "show 31: frame 31 is past the end, which is 30")
    expect read_file("run") == two_branches
  })
}

test "a script that's long enough for several cores prints nothing unless it's saved"
    with scenarios {
  with_tool(() => {
    script = "show\n".repeat(1500) + "drop other\n"
    expect run_command("run -s -", input: script + "show 31\n")
      == failed(1, "show 31: frame 31 is past the end, which is 30")
    expect read_file("run") == two_branches
    unsaved = run_command("no-folder/run 'branch other' 'switch main' -s -", input: script)
    expect unsaved.exit_code == 3 and unsaved.stdout == ""
  })
}

test "a file that isn't a run is left alone" with scenarios {
  with_tool(() => {
    write_file("notes", "milk\n")
    expect run_command("notes 'append 1'")
      == failed(2, "notes, line 1: this isn't a run that this version of runedit can read")
    expect read_file("notes") == "milk\n"
    expect run_command("run -s missing") == failed(2, "\"missing\": no such file or folder")
    expect run_command("run -m lots show").exit_code == 2
  })
}

test "a run that has a branch twice is refused at the second" with scenarios {
  with_tool(() => {
    write_file("bad.run", "runedit 1\nbranch main\n5 R\nbranch main\n2 L\ncurrent main\n")
    refused = run_command("bad.run 'append 1'")
    expect refused.exit_code == 2 and refused.stdout == "" and refused.stderr.contains("line 4")
  })
}

test "an allowance of 1T is refused before anything is saved, and 1G is allowed" with scenarios {
  with_tool(() => {
    refused = run_command("new --memory 1T 'append 5 R'")
    expect refused.exit_code == 2 and refused.stdout == "" and refused.stderr.contains("1G")
    expect read_file("new") is none
    expect run_command("new --memory 1G branches") == CommandResult { stdout: "> main, 0 frames\n" }
  })
}

const too_large = ["1073741825", "1048577K", "1025M", "1.1G", "2GiB", "99999999999999999999"]

test "any allowance over 1G is refused, however it's written and whatever is to be run"
    with scenarios {
  size = each(too_large)
  work = each("", "'append 5 R'", "'append 5 R' snapshots", "-s missing")
  with_tool(() => {
    refused = run_command("run --memory {size} {work}")
    expect refused.exit_code == 2 and refused.stdout == "" and refused.stderr.contains("most 1G")
    expect read_file("run") == two_branches
  })
}

fn expect_repeat_refused(arguments: Str, option: Str) {
  with_tool(() => {
    write_file("one", "append 3 R\n")
    write_file("two", "append 7 L\nbranches\n")
    refused = run_command("run 'append 1' {arguments}")
    expect refused.exit_code == 2 and refused.stdout == ""
    expect refused.stderr.contains("{option} was given twice")
    expect read_file("run") == two_branches and read_file("a") is none and read_file("b") is none
  })
}

test "a second script is refused, however each is spelled" with scenarios {
  spellings = ["-s ", "-s", "--script ", "--script="]
  scripts = "{each(spellings)}one --export a {each(spellings)}{each("one", "two", "-")}"
  expect_repeat_refused(scripts, "--script")
}

test "a second export is refused, however each is spelled" with scenarios {
  spellings = ["--export ", "--export="]
  expect_repeat_refused("{each(spellings)}a -s one {each(spellings)}{each("a", "b")}", "--export")
}

test "of several allowances, just the last counts" with scenarios {
  with_tool(() => {
    expect run_command("run -m {each("1K", "1T")} --memory 2K snapshots").stdout
      .contains("of 2,048 bytes")
  })
}

test "an allowance of 0 takes no snapshots, even after one that's too large" with scenarios {
  with_tool(() => {
    write_file("a.run", hundred_frames)
    expect_printed(
      "a.run -m 1T --memory 0 'goto end' snapshots",
      "0 snapshots in 0 of 0 bytes\n100 frames played so far",
    )
  })
}

test "a count that's too large is refused, and nothing is saved" with scenarios {
  with_tool(() => {
    expect run_command("run 'append 5 R' 'insert 1 10000001 R'")
      == failed(1, "insert 1 10000001 R: add at most 10,000,000 frames at a time")
    expect read_file("run") == two_branches
  })
}

test "a dropped branch comes back last with its undo history, until the program ends"
    with scenarios {
  with_tool(() => {
    made = "'append 30 R' 'branch best' 'append 4 RA' 'set 25 L' 'branch other' 'switch main'"
    restored = "'goto 26' 'drop best' 'restore best' branches 'list 25..26'"
    undone = "'switch best' 'list 25..26' undo 'list 25..26' undo branches"
    printed = """
      > main, 30 frames
        other, 34 frames
        best, 34 frames
        25 .R....
      > 26 .R....
        25 L.....
      > 26 .R....
      > 25 .R....
        26 .R....
        main, 30 frames
        other, 34 frames
      > best, 30 frames
      """
    expect run_command("b {made} {restored} {undone}") == CommandResult { stdout: "{printed}\n" }
    expect run_command("b 'drop other' 'branch other' 'restore other'")
      == failed(1, "restore other: there's already a branch named other")

    twice = "'drop other' 'branch other' 'append 7' 'switch main' 'drop other'"
    expect run_command("b {twice} 'restore other' 'drop best' branches")
      == CommandResult { stdout: "> main, 30 frames\n  other, 37 frames\n" }
    expect run_command("b 'restore best'")
      == failed(1, "restore best: no branch named best was dropped")
  })
}

test "an edit is saved even if nobody reads the output" with scenarios {
  with_tool(() => {
    process = start_command("run show 'drop other'")
    process.close_output()
    expect process.wait_for_exit(1m) == 141
    expect read_file("run") == "runedit 1\nbranch main\n30 R\ncurrent main\n"
  })
}

test "whatever fails, the file holds the old run or the new one" with scenarios {
  with_tool(() => check_all_or_nothing("run 'set 3..4 A'", reads: ["run branches 'list 1..end'"]))
}

table Concurrent | arguments: Str {
  insert         | "run 'insert 1 2 L'"
  branch         | "run 'branch third' 'delete 1'"
  read           | "run branches"
}

test "two commands at once act as if one ran after the other" with scenarios {
  (first, second) = (each(Concurrent.all), each(Concurrent.all))
  with_tool(() => check_concurrent(first.arguments, second.arguments, busy: ["changed meanwhile"]))
}
