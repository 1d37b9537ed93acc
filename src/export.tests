// `--export`, through the real main on a simulated machine.
import random
import server/scenarios {
  CommandResult, check_all_or_nothing, check_concurrent, main_host, read_file, run_command,
  start_command, write_file,
}
import ./main { expect_printed, failed, with_tool }
import ./movie_file
import ./plain { winning_run }
import ./samples { branch_commands, small_edits, two_branches }

const three_branches =
  "runedit 1\nbranch main\n40 R\nbranch fast\n24 RB\n3 RAB\n2 -\nbranch odd\n5 L\ncurrent fast\n"

const fast_alone = "runedit 1\nbranch fast\n24 RB\n3 RAB\n2 -\ncurrent fast\n"

test "an export is a run of just the current branch, and needs no commands or terminal"
    with scenarios {
  with_tool(() => {
    write_file("a.run", three_branches)
    expect run_command("a.run --export best.run") == CommandResult {}
    expect read_file("a.run") == three_branches and read_file("best.run") == fast_alone
    expect_printed(
      "best.run branches 'list 22..29'",
      """
        > fast, 29 frames
          22 .R...B ignored
          23 .R...B
          24 .R...B
          25 .R..AB
          26 .R..AB
          27 .R..AB
          28 ......
          29 ......
        """,
    )
    expect run_command("--help").stdout.contains("--export OUT")
  })
}

test "the branch that's current after the last command is exported, as it is then" with scenarios {
  with_tool(() => {
    write_file("a.run", winning_run)
    splits = """
      level 1: 1..443, 443 frames, 22 ignored
      level 2: 444..1111, 668 frames, 243 ignored
      level 3: 1112..1555, 444 frames, 30 ignored
      """
    arguments = "a.run --export final.run --script - 'branch slow' 'insert 416 4'"
    expect run_command(arguments, input: "switch main\ngraft 1 slow\nsplits\n")
      == CommandResult { stdout: "{splits}\n" }
    expect_printed("final.run branches splits", "> main, 1,586 frames\n{splits}")
  })
}

test "commands print and save the same with an export, which has the current branch's frames" (
  seed: u64,
) with scenarios {
  var rng = random.new(seed), script = ""
  for _ in 0..rng.below(6) {
    choices = if rng.below(3) == 0 { branch_commands } else { small_edits }
    script.add("{choices[rng.below(choices.size)]}\nbranches\n")
  }

  with_tool(() => {
    write_file("same", two_branches)
    usual = run_command("same -s -", input: script)
    expect run_command("run -s - --export out", input: script) == usual
    expect read_file("run") == read_file("same")
    expect (read_file("out") is not none) == (usual.exit_code == 0)
    sent = movie_file.decode(read_file("out") else return)
    saved = movie_file.decode(read_file("run") else panic("it was there at the start"))
    expect sent.branches.keys() == [saved.current] and sent.inputs().list() == saved.inputs().list()
  })
}

test "a branch with no frames is exported, in place of an earlier export" with scenarios {
  with_tool(() => {
    write_file("out", each(fast_alone, ""))
    blank = "runedit 1\nbranch main\ncurrent main\n"
    write_file("blank", blank)
    expect run_command("blank --export out") == CommandResult {} and read_file("out") == blank
    expect run_command("run 'switch other' 'delete 1..end' --export out") == CommandResult {}
    expect_printed("out branches", "> other, 0 frames")
  })
}

test "an export from a missing file is refused, before anything is run or written" with scenarios {
  work = each("", "branches", "'append 5 R'", "'switch nope'", "-s -")
  with_tool(() => {
    for out in ["run", "new", "best.run"] {
      expect run_command("--export {out} best.run {work}", input: "append 5 R\n")
        == failed(2, "\"best.run\": no such file or folder")
    }

    expect read_file("run") == two_branches
    expect read_file("best.run") is none and read_file("new") is none
  })
}

test "nothing is exported if a command is refused, or the commands can't be saved" with scenarios {
  with_tool(() => {
    write_file("a.run", three_branches)
    expect run_command("a.run 'append 5 R' 'switch nope' --export best.run")
      == failed(1, "switch nope: there's no branch named nope")
    main_host().edit_disk(disk => { disk.failing_changes = [0] })
    unsaved = run_command("a.run 'append 5 R' branches --export best.run")
    expect unsaved.exit_code == 3 and unsaved.stdout == "" and unsaved.stderr.contains("can't save")
    expect read_file("a.run") == three_branches and read_file("best.run") is none
    expect_printed("best.run branches", "> main, 0 frames")
  })
}

test "if the export can't be made, the commands are still saved and still print" with scenarios {
  with_tool(() => {
    write_file("a.run", three_branches)
    refusal = failed(3, "can't export to nowhere/best.run: no such file or folder")
    expect run_command("a.run 'append 5 R' --export nowhere/best.run") == refusal
    listed = "  main, 40 frames\n> fast, 34 frames\n  odd, 5 frames"
    expect_printed("a.run branches", listed)
    expect run_command("a.run branches --export nowhere/best.run")
      == CommandResult { ..refusal, stdout: "{listed}\n" }
  })
}

test "if the export can't be made, a script of several jobs still prints, and exits with 3"
    with scenarios {
  with_tool(() => {
    script = "show\n".repeat(1500) + each("", "snapshots\n")
    printed = run_command("run -s -", input: script).stdout
    expect run_command("run -s - --export nowhere/out", input: script) == CommandResult {
      ..failed(3, "can't export to nowhere/out: no such file or folder"),
      stdout: printed,
    }
  })
}

test "with the names swapped, an export leaves the run of several branches alone" with scenarios {
  with_tool(() => {
    write_file("my.run", three_branches)
    write_file("best.run", fast_alone)
    expect run_command("best.run 'append 5 R' branches --export my.run") == CommandResult {
      ..failed(3, "can't export to my.run: it's a run with 3 branches, which would be lost"),
      stdout: "> fast, 34 frames\n",
    }

    expect read_file("my.run") == three_branches
    expect_printed("best.run branches", "> fast, 34 frames")

    listed = "  main, 40 frames\n> fast, 29 frames\n  odd, 5 frames"
    expect_printed("my.run branches 'switch odd' --export best.run", listed)
    expect_printed("best.run branches", "> odd, 5 frames")
  })
}

test "an export leaves the script alone" with scenarios {
  with_tool(() => {
    write_file("my.run", three_branches)
    write_file("edits.txt", "append 3 R\nbranches\n")
    reason = "line 1: this isn't a run that this version of runedit can read"
    expect run_command("my.run -s edits.txt --export edits.txt") == CommandResult {
      ..failed(3, "can't export to edits.txt: {reason}"),
      stdout: "  main, 40 frames\n> fast, 32 frames\n  odd, 5 frames\n",
    }

    expect_printed("my.run -s edits.txt", "  main, 40 frames\n> fast, 35 frames\n  odd, 5 frames")
  })
}

test "an export replaces just a file with no bytes or a whole run of one branch" (seed: u64)
    with scenarios {
  var rng = random.new(seed), before = "runedit 1\n"
  branch_count = 1 + rng.below(3)
  for number in 0..branch_count {
    before.add("branch b{number}\n" + "{1 + rng.below(99)} RB\n".repeat(rng.below(3)))
  }

  before.add("current b0\n")
  var is_replaced = false
  match rng.below(6) {
    0 => before.truncate(1 + rng.below(before.size - 2))
    1 => before.insert(rng.below(before.size), "?")
    2 => {
      before = ["", "\n", " ", "milk\n"][rng.below(4)]
      is_replaced = before.is_empty()
    }
    else => is_replaced = branch_count == 1
  }

  with_tool(() => {
    write_file("out", before)
    ended = run_command("run 'append 1 R' 'list 31' --export out")
    expect ended.stdout == "> 31 .R....\n" and read_file("run") == two_branches.replace("30", "31")
    if is_replaced {
      expect ended.exit_code == 0 and ended.stderr == ""
      expect read_file("out") == "runedit 1\nbranch main\n31 R\ncurrent main\n"
    } else {
      expect ended.exit_code == 3 and ended.stderr.starts_with("runedit: can't export to out: ")
      expect read_file("out") == before
    }
  })
}

test "an export to the run's own file is refused just if it would lose a branch" with scenarios {
  out = each("run", "./run")
  with_tool(() => {
    expect run_command("run 'append 1 R' --export {out}") == failed(
      3,
      "can't export to {out}: it's the run's own file, and the rest of it would be lost",
    )
    expect read_file("run") == two_branches.replace("30 R", "31 R")
    expect run_command("run 'drop other' --export {out}") == CommandResult {}
    expect read_file("run") == "runedit 1\nbranch main\n31 R\ncurrent main\n"
  })
}

test "after an export to its own file is refused, the run is whole and can go to an empty file"
    with scenarios {
  with_tool(() => {
    write_file("own.run", "runedit 1\nbranch main\n40 R\nbranch fast\n24 RB\ncurrent fast\n")
    write_file("empty.run", "")
    listed = "  main, 40 frames\n> fast, 26 frames"
    refused = run_command("own.run 'append 2 A' branches --export ./own.run")
    expect refused.exit_code == 3 and refused.stdout == "{listed}\n"
    expect refused.stderr.contains("own file")
    expect_printed("own.run branches --export empty.run", listed)
    expect_printed(
      "empty.run branches 'list 24..end'",
      "> fast, 26 frames\n  24 .R...B\n  25 ....A.\n  26 ....A.",
    )
  })
}

test "an export is made even if nobody reads the output" with scenarios {
  with_tool(() => {
    process = start_command("run show 'switch other' --export out")
    process.close_output()
    expect process.wait_for_exit(1m) == 141
    expect read_file("out") == "runedit 1\nbranch other\n5 A\ncurrent other\n"
  })
}

test "whatever fails, OUT holds the old export or the new one" with scenarios {
  with_tool(() => {
    write_file("out", fast_alone)
    check_all_or_nothing("run --export out", reads: ["out branches 'list 1..end'"])
  })
}

test "an export loses nothing that's saved meanwhile, even to the run's own file" with scenarios {
  (exporting, editing) = ("one --export {each("one", "out")}", each("one", "out") + " 'branch new'")
  (first, second) = each((exporting, editing), (editing, exporting))
  with_tool(() => {
    write_file("one", fast_alone)
    check_concurrent(first, second, busy: ["changed meanwhile"])
  })
}
