import ./movie { Movie }
import ./movie_file
import ./samples { editor_with, winning }

// The run L, R, U, D, with the cursor on the last.
fn four_frames() -> Editor { editor_with([1, 2, 4, 8]) }

// The buttons after these commands, which are separated by semicolons.
fn inputs_after(script: Str) -> Text {
  var target = four_frames()
  for line in script.split(';') {
    _ = run(edit target, line) catch e { return e.reason }
  }

  target.movie.inputs().list().map(pressed => buttons.name(pressed)).join(" ")
}

test inputs_after {
  "set 2..3 ab"                     => "L AB AB D"
  "set end -"                       => "L R U -"
  "press 1..end RA"                 => "LRA RA RUA RDA"
  "press 1..4 A; release 2..3 RA"   => "LA - U DA"
  "insert 1 2"                      => "- - L R U D"
  "insert 5 1 B"                    => "L R U D B"
  "append 1; append 2 A"            => "L R U D - A A"
  "delete 2..3"                     => "L D"
  "delete 1..end; undo"             => "L R U D"
  "goto 2; delete here; set here A" => "L A D"
  "show 3; delete here..end"        => "L R"
  "branch b; delete 1; switch main" => "L R U D"
  "branch b; delete 1; switch main; switch b; drop main" => "R U D"
  "; # set 1 A"                     => "L R U D"
}

fn refusal(line: Str) -> Text {
  var target = four_frames()
  _ = run(edit target, line) catch e {
    expect target.movie == four_frames().movie and target.cursor == 4
    return e.reason
  }

  "accepted"
}

test refusal {
  "jump"              => "there's no command jump: try help"
  "set 1"             => "usage: set FRAMES BUTTONS"
  "insert 1 2 A B A"  => "usage: insert FRAME COUNT [BUTTONS]"
  "undo 2"            => "usage: undo"
  "show 5"            => "frame 5 is past the end, which is 4"
  "insert 6 1"        => "frame 6 is past the end, which is 4"
  "set 0 A"           => "frame 0 is power-on, and the inputs start at frame 1"
  "set -1 A"          => "-1 isn't a frame"
  "goto door1"        => "main doesn't finish level 1"
  "delete 1..door3"   => "main doesn't finish level 3"
  "goto door0"        => "door0 isn't a frame"
  "goto door4"        => "door4 isn't a frame"
  "delete 3..2"       => "3..2 runs backward"
  "delete 3.."        => "write both ends of 3.."
  "set 1 X"           => "X isn't buttons: use letters from LRUDAB, or -"
  "append 0"          => "add at least one frame"
  "append many"       => "many isn't a number of frames"
  "append 10000001"   => "add at most 10,000,000 frames at a time"
  "insert 1 10000001" => "add at most 10,000,000 frames at a time"
  "append 4294967292" => "add at most 10,000,000 frames at a time"
  "branch main"       => "there's already a branch named main"
  "branch \x07"       => "a branch's name is one printable word"
  "switch b"          => "there's no branch named b"
  "drop main"         => "switch to another branch before you drop main"
  "restore main"      => "there's already a branch named main"
  "restore b"         => "no branch named b was dropped"
  "compare b"         => "there's no branch named b"
  "compare \x07"      => "a branch's name is one printable word"
  "compare"           => "usage: compare NAME"
  "graft 1"           => "usage: graft LEVEL NAME"
  "graft 0 b"         => "the levels are 1 to 3"
  "graft 4 \x07"      => "the levels are 1 to 3"
  "graft one main"    => "the levels are 1 to 3"
  "graft 3 b"         => "there's no branch named b"
  "graft 3 \x07"      => "a branch's name is one printable word"
  "graft 3 main"      => "main doesn't finish level 2"
  "graft 1 main"      => "main doesn't finish level 1"
  "restore"           => "usage: restore NAME"
}

test "a count that doesn't fit in an Int is refused like any other that's too large" {
  expect refusal("append {"9".repeat(20)}") == "add at most 10,000,000 frames at a time"
}

test "a count is checked before the branch's length, which can still reach its limit" {
  nearly_full = movie_file.decode("runedit 1\nbranch main\n4294967290 R\ncurrent main\n")
  var target = Editor.new(nearly_full, 0)
  expect run(edit target, "append 10000001") fails Refused {
    reason: "add at most 10,000,000 frames at a time",
  }

  expect run(edit target, "append 6") fails Refused {
    reason: "the console can't count more than 4,294,967,295 frames",
  }

  expect run(edit target, "append 5").output == "" and target.last_frame() == 4_294_967_295
}

test "with no range, list covers the cursor's neighbors and lag covers the run" {
  var target = four_frames()
  _ = run(edit target, "append 30")
  expect run(edit target, "list").output == run(edit target, "list 26..34").output
  expect run(edit target, "lag").output == "22 frames ignored input\n1..22\n"
}

test "a door works wherever its frame's number does" {
  line = each(
    "show door3",
    "goto door2",
    "list door1",
    "lag door1..door2",
    "set door1 A",
    "press 400..door1 L",
    "release door2..end A",
    "insert door2 3 L",
    "delete door1..door3",
  )

  numbered = line.replace("door1", "441").replace("door2", "1108").replace("door3", "1553")
  var (target, expected) = (winning(), winning())
  expect run(edit target, line).output == run(edit expected, numbered).output
  expect target.movie == expected.movie and target.cursor == expected.cursor
}

test "a door is that of the current branch, as it is then" {
  var target = winning()
  for line in ["goto door2", "branch slow", "insert 416 4", "goto door1"] {
    _ = run(edit target, line)
  }

  expect target.cursor == 443
  expect run(edit target, "goto door2") fails Refused { reason: "slow doesn't finish level 2" }
  _ = run(edit target, "undo")
  expect run(edit target, "list door2").output == "  1108 .RU..B\n"
}

test "splits has a line for each level with frames, and leaves the cursor where it is" {
  var target = winning()
  for line in ["insert 416 4", "goto 5"] { _ = run(edit target, line) }
  expect run(edit target, "splits").output
    == "level 1: 1..443, 443 frames, 22 ignored\n"
      + "level 2: 444..1588, 1,145 frames, 598 ignored, first death on 710, unfinished\n"
  expect target.cursor == 5
  _ = run(edit target, "delete 2..end")
  expect run(edit target, "splits").output == "level 1: 1..1, 1 frame, 1 ignored, unfinished\n"
  _ = run(edit target, "delete 1")
  expect run(edit target, "splits").output == "the run has no frames\n"

  // The hero dies every 71 frames, so the level is loaded 127 times.
  _ = run(edit target, "append 9000 RB")
  expect run(edit target, "splits").output
    == "level 1: 1..9000, 9,000 frames, 2,794 ignored, first death on 71, unfinished\n"
}

test "a comparison has commas in its counts, and no line for a level that neither finishes" {
  var target = winning()

  // The hero dies every 71 frames, and then starts again as at power-on.
  for line in ["delete 1000..end", "branch slow", "insert 1 1420 RB", "goto 5"] {
    _ = run(edit target, line)
  }

  expect run(edit target, "compare main").output
    == "inputs first differ on frame 31\nlevel 1: 1,861 against 441 (+1,420, total +1,420)\n"
  expect target.cursor == 5
  _ = run(edit target, "switch main")
  expect run(edit target, "compare slow").output
    .ends_with(": 441 against 1,861 (-1,420, total -1,420)\n")
  _ = run(edit target, "delete 1..end")
  expect run(edit target, "compare main").output == "same inputs\n"
}

test "a graft asks for our door before the level, and then for their door of it" {
  var target = winning()
  for line in ["branch none", "delete 1..end", "switch main", "delete 1000..end"] {
    _ = run(edit target, line)
  }

  expect run(edit target, "graft 3 none") fails Refused { reason: "main doesn't finish level 2" }
  expect run(edit target, "graft 2 none") fails Refused { reason: "none doesn't finish level 2" }
}

test "a graft leaves the cursor on the door, and one undo takes it back, even if it's no change" {
  var target = winning()
  for line in ["set 1..22 L", "graft 1 main"] { expect run(edit target, line).output == "" }
  once = copy target.movie
  expect target.cursor == 441 and run(edit target, "list 1").output == "  1 .R...B ignored\n"
  expect run(edit target, "graft 2 main").output == ""
    and target.cursor == 1108
    and target.movie == once
  _ = run(edit target, "undo")
  expect target.movie == once
  _ = run(edit target, "undo")
  expect run(edit target, "list 1").output == "  1 L..... ignored\n"
}

// What the very last turn does after that read is no part of rule 10 in NOTES.md.
test "a graft ends on the last read, even if that turn's death comes in the ignored frame after" {
  var target = winning()
  for line in ["set 1038..end L", "delete 1101..end"] { _ = run(edit target, line) }
  before = run(edit target, "splits").output
  expect before.ends_with("442..1100, 659 frames, 258 ignored, first death on 1100, unfinished\n")
  _ = run(edit target, "graft 1 main")
  expect run(edit target, "splits").output
    .ends_with("442..1099, 658 frames, 257 ignored, unfinished\n")
  _ = run(edit target, "append 1")
  expect run(edit target, "splits").output == before
}

test "a graft keeps the snapshots before the first read that it changes" {
  var target = Editor.new(winning().movie, 1 << 20)
  for line in ["branch slow", "insert 416 4", "switch main", "goto 500", "graft 1 slow"] {
    _ = run(edit target, line)
  }

  expect target.snapshot_frames() == List.filled_by(415, index => Size(index + 1))
}

test "help lists restore after drop, and the commands for levels after branches" {
  names = help().lines().map(line => Text(line.cut(' ').0))
  expect names.join(" ").contains(" drop restore branches splits compare graft ")
}

const sample_words = ["0", "1", "4", "5", "end", "here", "2..end", "3..1", "RA", "-", "main"]

test "any command either works, or is refused and changes nothing" (
  lines: List<(Command, List<u8>)>,
) {
  var target = if each(true, false) { four_frames() } else { Editor.new(Movie.new(), 0) }
  for (command, picks) in lines {
    operands = picks.first_items(3).map(pick => Text(sample_words[pick % sample_words.size]))
    before = copy target.movie
    _ = run(edit target, "{command.name} {operands.join(" ")}") catch _ {
      expect target.movie == before
    }

    expect run(edit target, "show").output
      .starts_with("{target.movie.current}: frame {target.cursor} ")
  }
}
