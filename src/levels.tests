// Doors, splits, comparisons and grafts, through the real main on a simulated machine.
import server/scenarios { CommandResult, read_file, run_command, write_file }
import ./main { expect_printed, failed, with_tool }
import ./plain { winning_run }

// Saved runs only stay valid while the console and the game behave exactly as they did.
test "the example run still wins, with the same state on its last frame" with scenarios {
  with_tool(() => {
    write_file("win", winning_run)
    shown = run_command("win 'show end'").stdout
    expect shown.contains("\ncoins 12  deaths 0  lag 316  won on frame 1553\n")
    expect shown.ends_with("\nstate checksum 0b5c265a\n")
  })
}

// The branch slow reaches the first door two frames later, and then dies.
fn write_with_slow_branch() {
  write_file("a.run", winning_run)
  expect run_command("a.run 'branch slow' 'insert 416 4' 'switch main'") == CommandResult {}
}

test "a slower first level is compared, and then grafted into a run that still wins"
    with scenarios {
  with_tool(() => {
    write_file("a.run", winning_run)
    compared = "a.run splits 'goto door2' 'branch slow' 'insert 416 4' splits 'compare main' "
      + "'switch main' 'compare slow' 'compare main'"
    expect_printed(compared, """
      level 1: 1..441, 441 frames, 22 ignored
      level 2: 442..1108, 667 frames, 242 ignored
      level 3: 1109..1553, 445 frames, 31 ignored
      level 1: 1..443, 443 frames, 22 ignored
      level 2: 444..1588, 1,145 frames, 598 ignored, first death on 710, unfinished
      inputs first differ on frame 416
      level 1: 443 against 441 (+2, total +2)
      level 2: unfinished against 667
      level 3: unfinished against 445
      inputs first differ on frame 416
      level 1: 441 against 443 (-2, total -2)
      level 2: 667 against unfinished
      level 3: 445 against unfinished
      same inputs
      level 1: 441 against 441 (0, total 0)
      level 2: 667 against 667 (0, total 0)
      level 3: 445 against 445 (0, total 0)
      """)

    grafted = "a.run 'graft 1 slow' 'list 442..445' splits branches 'compare slow'"
    expect_printed(grafted, """
        442 .R...B
      > 443 .RU..B
        444 .RU..B ignored
        445 .RU..B ignored
      level 1: 1..443, 443 frames, 22 ignored
      level 2: 444..1111, 668 frames, 243 ignored
      level 3: 1112..1555, 444 frames, 30 ignored
      > main, 1,586 frames
        slow, 1,588 frames
      inputs first differ on frame 509
      level 1: 443 against 443 (0, total 0)
      level 2: 668 against unfinished
      level 3: 444 against unfinished
      """)
    expect run_command("a.run 'show end'").stdout
      .contains("coins 12  deaths 0  lag 316  won on frame 1555\n")
  })
}

test "grafts finish a run a level at a time, and each is undone alone" with scenarios {
  with_tool(() => {
    write_with_slow_branch()
    grafts = "a.run --memory 0 'switch slow' 'graft 2 main' splits branches 'graft 3 main' "
      + "'list door3' 'compare main' undo branches undo splits"
    expect_printed(grafts, """
      level 1: 1..443, 443 frames, 22 ignored
      level 2: 444..1111, 668 frames, 243 ignored
        main, 1,584 frames
      > slow, 1,111 frames
      > 1555 .RU..B
      inputs first differ on frame 416
      level 1: 443 against 441 (+2, total +2)
      level 2: 668 against 667 (+1, total +3)
      level 3: 444 against 445 (-1, total +2)
        main, 1,584 frames
      > slow, 1,111 frames
      level 1: 1..443, 443 frames, 22 ignored
      level 2: 444..1588, 1,145 frames, 598 ignored, first death on 710, unfinished
      """)
  })
}

test "a graft leaves ignored frames alone before its level, and fills those in it" with scenarios {
  with_tool(() => {
    write_file("a.run", winning_run)
    graft = "a.run 'branch copy' 'set 1..22 L' 'set 442..463 D' 'graft 2 copy' 'list 21..24' "
      + "'list 440..443' 'list 462..465' 'compare main'"
    expect_printed(graft, """
        21 L..... ignored
        22 L..... ignored
        23 .R...B
        24 .R...B
        440 .RU..B
        441 .RU..B
        442 .RU..B ignored
        443 .RU..B ignored
        462 .RU..B ignored
        463 .RU..B ignored
        464 .RU..B
        465 .RU..B ignored
      inputs first differ on frame 1
      level 1: 441 against 441 (0, total 0)
      level 2: 667 against 667 (0, total 0)
      level 3: 445 against 445 (0, total 0)
      """)
  })
}

test "a run that ends on a door, just after it or at power-on has splits and takes a graft"
    with scenarios {
  with_tool(() => {
    write_file("a.run", winning_run)
    shortened = "a.run 'branch short' 'delete 442..end' splits 'compare main' 'append 1' splits "
      + "'goto 5' 'compare main' splits 'list 5' 'delete 1..end' splits 'compare main' "
      + "'graft 1 main' branches 'list door1'"
    expect_printed(shortened, """
      level 1: 1..441, 441 frames, 22 ignored
      inputs first differ on frame 442
      level 1: 441 against 441 (0, total 0)
      level 2: unfinished against 667
      level 3: unfinished against 445
      level 1: 1..441, 441 frames, 22 ignored
      level 2: 442..442, 1 frame, 1 ignored, unfinished
      inputs first differ on frame 442
      level 1: 441 against 441 (0, total 0)
      level 2: unfinished against 667
      level 3: unfinished against 445
      level 1: 1..441, 441 frames, 22 ignored
      level 2: 442..442, 1 frame, 1 ignored, unfinished
      > 5 .R...B ignored
      the run has no frames
      inputs first differ on frame 1
      level 1: unfinished against 441
      level 2: unfinished against 667
      level 3: unfinished against 445
        main, 1,584 frames
      > short, 441 frames
      > 441 .RU..B
      """)
  })
}

test "a door that isn't reached is refused, and nothing is saved" with scenarios {
  with_tool(() => {
    write_with_slow_branch()
    saved = read_file("a.run")
    expect run_command("a.run splits 'goto door2' 'insert 416 4' 'goto door1' 'set door2 A'")
      == failed(1, "set door2 A: main doesn't finish level 2")
    expect run_command("a.run 'switch slow' 'graft 3 main'")
      == failed(1, "graft 3 main: slow doesn't finish level 2")
    expect read_file("a.run") == saved

    released = "a.run branches 'release door1..door2 A' splits"
    expect_printed(released, """
      > main, 1,584 frames
        slow, 1,588 frames
      level 1: 1..441, 441 frames, 22 ignored
      level 2: 442..1584, 1,143 frames, 444 ignored, first death on 1227, unfinished
      """)
  })
}
