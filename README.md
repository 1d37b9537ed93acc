# runedit

runedit is an editor for perfect playthroughs of a built-in toy console. You change one button
press, and see at once what that does to the rest of the game.

The console runs a platform game, in which you cross three levels and press Up at each door. The
buttons are L, R, U and D for the directions, and A and B. A jumps, B runs and Down dives.

These words are used throughout:

- A **frame** is one step of the console, which takes a sixtieth of a second. Its **input** is the
  buttons that are held during it. A **run** is the inputs of a playthrough, and is kept in a file.
- **Lag** is the frames in which the game is too busy to read the buttons, because a level is
  loading or a crowd slows it down. Those frames ignore input, and the editor marks them.
- A **branch** is a named version of the inputs, so that you can try an idea and keep what you had.
  A run starts with one branch, called main. The one that you're on is the current branch.
- A **snapshot** is a copy of the console's state at some frame. The editor plays on from the
  nearest one, which is quicker than a **fresh run** from power-on. The memory that snapshots may
  use is the **allowance**, which `--memory` sets. When that's full, the editor **thins** the
  snapshots, and keeps those near where you're working.
- The **cursor** is the frame that you're working on.

## Change a button, and see what it does

Build the editor with `stet build -o out/runedit`. Then make a run that holds Right and B for 100
frames. Each argument after the file's name is a command, and `splits` sums up each level.

    $ out/runedit hop.run 'append 100 RB' splits lag
    level 1: 1..100, 100 frames, 44 ignored, first death on 71, unfinished
    44 frames ignored input
    1..22 72..93

The hero runs into an enemy on frame 71, and the game lags while the level loads again. Now make a
branch, and press A for just one frame:

    $ out/runedit hop.run 'branch jump' 'press 64 A' 'list 63..65' splits
      63 .R...B
    > 64 .R..AB
      65 .R...B
    level 1: 1..100, 100 frames, 22 ignored, unfinished

The hero jumps, and doesn't die. hop.run now holds both branches. The command `show 71` draws that
frame, `switch main` goes back to the first try, and `help` lists all of the commands.

`--script FILE` runs more commands from a file, after those in the arguments. Commands are saved
only if all of them work. The exit code is 1 if one is refused, 2 if an argument or a file can't be
used, and 3 if the run couldn't be saved or exported.

If you drop the wrong branch, `restore NAME` brings it back with its undo history, until the program
ends. Do that before you use its name again.

## The full-screen editor

With no commands, the editor fills the terminal (80 by 24) with the inputs and the picture, and
saves as you edit. This example wins on frame 1553. See if you can beat it.

    cp examples/win.run my.run
    out/runedit my.run

| Key | What it does |
|-|-|
| Up, Down, Page Up, Page Down, Home, End | Moves the cursor. Space plays. |
| `]`, `[` | Goes to the next or the previous door |
| `l` `r` `u` `d` `a` `b` | Presses or releases that button in this frame |
| Enter, `i`, `x`, `z` | Repeats, inserts or deletes a frame, or undoes an edit |
| `p` | Pins this frame in the picture, so you can go back and watch what an edit does to it |
| Tab | Goes to the next branch |
| `:`, `?`, `q` | Takes a command, lists the keys, or quits |

If something else changes the file while it's open, the next save merges the two. Where both changed
a branch, yours gets a name such as main-2. Where only the file did, its inputs replace yours, and
one undo in that branch brings yours back. If that happens as you quit, your version is printed.

## One level at a time

A level's door is the frame on which the level number goes up, and `door1`, `door2` and `door3` work
wherever a frame does. `splits` prints each level's frames, lag and first death, and `compare NAME`
shows which branch is faster in each level.

A change to one level moves the lag in the later ones, which usually ruins them. So make it on a new
branch, and then `graft LEVEL NAME` puts that play of the level into your run. It lines up the later
inputs with the new lag, and one `undo` takes it back:

    out/runedit my.run 'branch slow' 'insert 416 4' splits 'compare main'
    out/runedit my.run 'switch main' 'graft 1 slow' splits 'show door3'

## Sending a run to other players

`--export OUT` writes the current branch to OUT, as an ordinary run with just that branch. It prints
nothing, and needs no terminal. If there are commands too, it exports the branch that's current
after the last of them, and only if they all work and are saved:

    out/runedit my.run --export best.run
    out/runedit my.run 'switch slow' --export slow.run

The run's file has to exist already. OUT is written only if it's missing, has no bytes, or is a run
with exactly one branch. **Any run of one branch is replaced,** whatever the branch is called, since
it can't be told from an earlier export. Anything else is left as it was, even a damaged run. If the
export is refused or can't be made, the commands are still saved and still print, and the exit code
is 3.

## Limits

- Edits that can't be saved are lost if the terminal closes.
- Ctrl-Z within a quarter of a second of an edit suspends the editor before it saves.
- A merge while quitting that only renames your branch, as to main-2, isn't mentioned.
- One edit of a huge range takes 3 to 5 bytes of memory for each frame.
- A script that keeps listing backward is slow if it has the command `snapshots`, or an allowance
  near 0.

## What's proved, and what's only tested

`stet prove` checks the proofs, and `stet test --scripts` runs the tests. The proofs are about calls
that return, so they don't rule out a crash or a hang. Some of them rest on one or both of two
assumptions, which are only tested:

1. **The fast game is exact.** Frames are replayed by a translation of the game into Stet, all of
   which is reached through `replay.step`. The assumption is that from any frame of any run, a step
   leaves every byte as the console's processor would, and reports the same lag. It's
   `replay.is_exact`, in src/exactness.stet.
2. **The game only counts up.** In each frame, the level number and the deaths stay the same or go
   up by one, apart from the deaths wrapping. It's `search.counts_up`, in src/search.stet.

Tests run the very functions that these are stated with, in generated runs through all three levels
and where the counters wrap, and the first at every frame of the winning run. `stet prove` also
lists that it takes such a step, the search for a door and the reading of a file to return.

### What you see is what a fresh run would give

It's proved that:
- The processor marks a frame as ignoring input exactly when the game didn't ask for the buttons,
  and a marked frame would be the same with any other buttons.
- On the first assumption, the state that an editor gives for any frame is exactly that of a fresh
  run of its current inputs. So are its lag marks and its ranges of lag, which are in order and
  never touch. No snapshot is ever stale.
- A snapshot comes back exactly as it was taken, whatever others are added, thinned or discarded.

It's only tested that:
- The processor, the picture and sound chips and the game do what they should.
- A frame's state and its lag are printed and drawn correctly, and fit in 80 columns.
- A script prints the same however it's cut into jobs for several cores, and a job always finds an
  editor. That a script never has a merge to undo is checked as it runs.
- The editor agrees with a plain model, which assumes nothing. That test starts from runs of 140 and
  10,000 frames, with the full-screen editor's snapshots and with a script's.

### A command does what it says, and nothing else

It's proved that:
- `set`, `press`, `release`, `insert`, `append` and `delete` work whenever their words are valid,
  and change the inputs just as they would a plain list (src/meaning.stet). No `insert` or `append`
  adds more than 10,000,000 frames.
- No command changes a branch, unless it's an edit, a graft, an undo or a drop of that branch. One
  that's refused changes nothing. Replaying and thinning change no input, branch or undo history.
- A new branch has the same inputs as the one that it was made from, and a switch lands on the
  branch that was named.
- `splits` and `compare` change no input and don't move the cursor.

It's only tested that:
- `undo`, `branch`, `switch`, `drop`, `restore`, `splits`, `compare` and `graft` are accepted when
  they're typed correctly, and each refusal has the right words.
- Keys stand for the right commands, `list` and `lag` cover the right frames, and an edit leaves the
  cursor in the right place.
- Every command of a script is run, in order, before the run is saved, and the file is left alone if
  a command or the allowance is refused.

### You don't lose your work

It's proved that:
- An undo brings back the branch's inputs from before its latest edit, as far back as its history
  goes, whatever has been done on other branches. A graft is one edit.
- A restore brings back the branch that was last dropped under that name, with the same inputs and
  undo history, whatever other commands or merges came between. It goes last, and changes no other
  branch, nor which one is current, nor the cursor.
- The text that's written for a run reads back with the same branches, the same inputs and the same
  current branch.
- Merging two editors' work keeps every branch that either has changed or added, and every one that
  both have alike. A branch whose inputs it keeps has the same undo history, even under a new name.
  In any other, one undo brings back the inputs from just before the merge, and the earlier history
  follows.

It's only tested that:
- A run's text gets onto the disk, through crashes, power cuts, failed saves and two editors at
  once. That includes working out which branches each of them has changed, for a merge.
- A whole file that was written by hand is read, and a damaged one is refused.
- The notice of a merge names the branches that it replaced, and your version is printed after such
  a merge on the way out.
- The screen's warning about saving goes once a save has worked, and other messages stay.

### Levels are timed and grafted correctly

It's proved that the first difference that's found between two branches is the first frame whose
buttons differ, or that only one has. On both assumptions, it's also proved that:
- The door that an editor finds is that of a fresh run of its current inputs, and it finds none only
  if there's none.
- The splits and the times that are worked out for a branch are those of a fresh run: which levels
  there are, their frames, how many ignored input, the first death and whether they're finished.
- A graft keeps the frames before the level. Then the game reads just what it read in the other
  branch's level, and what it read here after the door. Each ignored frame among those holds the
  next read, and the run ends on the last.
- A graft is refused if the current branch doesn't reach the level, or else if the other branch
  doesn't finish it. Given a real level and branch, its only other refusal is for the run's length.

It's only tested that:
- The same reads give the same play. So it's only tested that after a graft the hero has the same
  path, coins and deaths in each level, that a run that won still wins, and that the cursor is on
  the new door. That leaves out what the run's very last turn does after the last read.
- Splits and comparisons are printed correctly, with their differences, and `]` and `[` choose the
  right door.

### An export has just your branch, and replaces only what it may

It's proved that:
- The text of an export reads back as just the current branch, with the same name and inputs.
- An export is refused unless OUT is missing, has no bytes, or reads as a run of one branch.
- An export is refused if it would lose or change a branch in the run's own file, provided that this
  program wrote that file.
- An export is tried only with `--export`, only if the run's file was there to read, and only once
  running and saving the commands has reported success. With `--export`, the full-screen editor
  isn't opened.

It's only tested that:
- OUT's bytes are handed to those rules, a damaged run is told from a whole one, and it's noticed
  when OUT is the run's own file.
- An export is of the run as the last command left it, and reaches OUT whole or not at all.
- Commands print and are saved the same with an export.

### Frames come up quickly, within your allowance

It's proved that:
- An edit keeps every snapshot from before the first frame of its range.
- On the first assumption, an edit, an undo, a switch, or taking on a merged run or a script's job,
  discards exactly the snapshots that could depend on it. Adding, dropping or restoring a branch
  discards none.
- The memory that holds an editor's snapshots never grows. A script may use several editors, and
  their shares together fit in the allowance.
- Neither the full-screen editor nor a script is started with an allowance over 1G.

As it runs, the program checks that a script's jobs give back no more editors than they borrowed,
each with the right share of the allowance, and that thinning needs no spare room.

It's only tested that snapshots are taken at all, and that they're dense near the cursor. So is how
many frames a move, or a script of `list` and `lag`, has to replay.

## How it works

The console has a 16-bit processor, a picture chip and a sound chip, and the game is written in its
own assembly language (src/game.asm).

All of the console's state is 2 KiB. A snapshot is its XOR with the snapshot before, without the
zeros, and takes about 50 bytes. Snapshots live in one block of `--memory` bytes, which is at most
1G. The default of 1M buys one for every frame within 1,024 of the cursor, every second frame within
twice that, and so on. When the block fills, those that the cursor has left behind are merged into
their neighbors. The command `snapshots` prints how the block is used.

Frames are replayed by a translation of the game into Stet, which leaves every byte as the processor
would. A frame takes about 10 ns, or 80 in a crowd, so the first trip through a million frames (4.6
hours) takes under a tenth of a second. An edit far before the frame that you're watching has to
replay everything between them.

Commands that come as arguments or a script are checked and saved without playing a frame, unless
they name a door or make a graft. Meanwhile they're cut into jobs, which are played on up to eight
cores and printed in order. The jobs share the allowance, and take at most one snapshot in 64
frames, since replaying is cheaper than that. If one of the commands is `snapshots`, a single editor
plays them all and takes every snapshot described above, which is about 15 times slower.

`list` and `lag` don't move the cursor, so an editor keeps one console from just before the latest,
and plays on from that. In a script's jobs, the snapshots also follow a walk of them. A `list` of
each of a million frames takes about a second.

Doors aren't stored. The full-screen editor looks for one from a snapshot before it. A script's
doors, and every `splits`, `compare` and `graft`, are played from power-on and take no snapshots. On
the example each takes under 2 ms, and a graft that writes 20 million frames takes under a second.

bench/sitting.py writes 10,000 edits to eight branches of an hour each, which print 69 MB. On four
cores they take about 0.13 s and 13 MB, with the default allowance or with 64K.

The layers, from the bottom:

- `processor`, `sound` and `machine` are the console, an instruction at a time.
- `level`, `hero`, `enemy` and `turn` are the translated game. `terrain` and `coast` hurry through
  its quiet turns, and `replay` chooses among those and the processor. `lag` collects the frames
  that ignored input.
- `delta`, `gap_buffer` and `chain` store snapshots, and `timeline` replays and thins.
- `inputs`, `movie` and `history` have the branches, and `editor` joins them to the timeline.
- `search` plays until something happens, which `door`, `split` and `comparison` use. `reads` turns
  frames into what the game read and back, for `graft`.
- `commands`, `action`, `report` and `printout` run a command, and `meaning` says what it should do.
  `script`, `job`, `estimate` and `playback` run many.
- `movie_file` and `storage` read, save, merge and export a run's file.
- `app` and `screen` are the full-screen editor, and `full_screen` runs it and saves its edits.
  `main` reads the options, and chooses between that and a script.

A module's tests are beside it. Those that run the whole program are in main.tests, levels.tests,
export.tests, full_screen.tests and merge.tests. plain.tests has the slow models' helpers, and
samples.tests builds the runs and editors that tests start from.
