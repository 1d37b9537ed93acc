# runedit

An editor for perfect playthroughs of a built-in toy console. Change one button press, and see what
it does at once.

The console has a 16-bit processor, a picture chip and a sound chip, and runs a platform game that's
written in its own assembly language (src/game.asm). Cross three levels, and press Up at each door.
A jumps, B runs and Down dives. The game misses the pad while a level loads and when a crowd slows
it down, and the editor marks those frames.

## Running it

    stet build -o out/runedit
    cp examples/win.run my.run
    out/runedit my.run

That fills the terminal (80 by 24) with the inputs and the picture, and saves as you edit. The
example wins on frame 1553. See if you can beat it.

| Key | What it does |
|-|-|
| Up, Down, Page Up, Page Down, Home, End | Moves the cursor. Space plays. |
| `]`, `[` | Goes to the next or the previous door |
| `l` `r` `u` `d` `a` `b` | Presses or releases that button in this frame |
| Enter, `i`, `x`, `z` | Repeats, inserts or deletes a frame, or undoes an edit |
| `p` | Pins this frame in the picture, so you can go back and watch what an edit does to it |
| Tab | Goes to the next branch |
| `:`, `?`, `q` | Takes a command, lists the keys, or quits |

Commands also work as arguments, or from a file with `--script`. Here the hero runs into an enemy,
and on a new branch jumps clear of it:

    out/runedit new.run 'append 100 RB' 'show 80' lag
    out/runedit new.run 'branch jump' 'press 45..60 A' 'show 80' branches
    out/runedit my.run --memory 16K 'goto end' snapshots
    out/runedit my.run help

They're saved only if all of them work. The exit code is 1 if one is refused, 2 if an argument or a
file can't be used, and 3 if the run couldn't be saved or exported.

If you drop the wrong branch, `restore NAME` brings it back with its undo history, until the program
ends. Do that before you use its name again.

If something else changes the file while it's open, the next save merges the two. Where both changed
a branch, yours gets a name such as main-2. Where only the file did, its inputs replace yours, and
one undo in that branch brings yours back. If that happens as you quit, your version is printed.

## One level at a time

A level's door is the frame on which the level number goes up, and `door1`, `door2` and `door3` work
wherever a frame does. `splits` prints each level's frames, lag and first death, and `compare NAME`
shows which branch is faster in each level.

A change to one level moves the lag in the later ones, which usually ruins them. So make it on a new
branch, and then `graft LEVEL NAME` puts that play of the level into your run. It lines up the later
inputs with the new lag, and one `undo` takes it back:

    out/runedit my.run 'branch slow' 'insert 416 4' splits 'compare main'
    out/runedit my.run 'switch main' 'graft 1 slow' splits 'show door3'

## Sending a run to other players

`--export OUT` writes the current branch to OUT, as an ordinary run with just that branch. It prints
nothing, and needs no terminal. If there are commands too, it exports the branch that's current
after the last of them, and only if they all work and are saved:

    out/runedit my.run --export best.run
    out/runedit my.run 'switch slow' --export slow.run

The run's file has to exist already. OUT is written only if it's missing, has no bytes, or is a run
with exactly one branch. **Any run of one branch is replaced,** whatever the branch is called, since
it can't be told from an earlier export. Anything else is left as it was, even a damaged run. If the
export is refused or can't be made, the commands are still saved and still print, and the exit code
is 3.

## How it works

All of the console's state is 2 KiB. A snapshot is its XOR with the snapshot before, without the
zeros, and takes about 50 bytes. Snapshots live in one block of `--memory` bytes, which is at most
1G. The default of 1M buys one for every frame within 1,024 of the cursor, every second frame within
twice that, and so on. When the block fills, those that the cursor has left behind are merged into
their neighbors.

Frames are replayed by a translation of the game into Stet, which leaves every byte as the processor
would. A frame takes about 10 ns, or 80 in a crowd, so the first trip through a million frames (4.6
hours) takes under a tenth of a second. An edit far before the frame that you're watching has to
replay everything between them.

Commands that come as arguments or a script are checked and saved without playing a frame, unless
they name a door or make a graft. Meanwhile they're cut into jobs, which are played on up to eight
cores and printed in order. The jobs share the allowance, and take at most one snapshot in 64
frames, since replaying is cheaper than that. If one of the commands is `snapshots`, a single editor
plays them all and takes every snapshot described above, which is about 15 times slower.

`list` and `lag` don't move the cursor, so an editor keeps one console from just before the latest,
and plays on from that. In a script's jobs, the snapshots also follow a walk of them. A `list` of
each of a million frames takes about a second.

Doors aren't stored. The full-screen editor looks for one from a snapshot before it. A script's
doors, and every `splits`, `compare` and `graft`, are played from power-on and take no snapshots. On
the example each takes under 2 ms, and a graft that writes 20 million frames takes under a second.

bench/sitting.py writes 10,000 edits to eight branches of an hour each, which print 69 MB. On four
cores they take about 0.13 s and 13 MB, with the default allowance or with 64K.

The layers, from the bottom:

- `processor`, `sound` and `machine` are the console, an instruction at a time.
- `level`, `hero`, `enemy` and `turn` are the translated game. `terrain` and `coast` hurry through
  its quiet turns, and `replay` chooses among those and the processor. `lag` collects the frames
  that ignored input.
- `delta`, `gap_buffer` and `chain` store snapshots, and `timeline` replays and thins.
- `inputs`, `movie` and `history` have the branches, and `editor` joins them to the timeline.
- `search` plays until something happens, which `door`, `split` and `comparison` use. `reads` turns
  frames into what the game read and back, for `graft`.
- `commands`, `action`, `report` and `printout` run a command, and `meaning` says what it should do.
  `script`, `job` and `playback` run many, and `app` and `screen` are the full-screen editor.

## What's proved

These are about calls that return. They don't rule out a crash or a hang.

- `set`, `press`, `release`, `insert`, `append` and `delete` work whenever their words are valid,
  and change the inputs just as they would a plain list (src/meaning.stet). No `insert` or `append`
  adds more than 10,000,000 frames.
- No command changes a branch, unless it's an edit, a graft, an undo or a drop of that branch. One
  that's refused changes nothing. Replaying and thinning change no input, branch or undo history.
- `splits` and `compare` change no input and don't move the cursor. The first difference that's
  found between two branches is the first frame whose buttons differ, or that only one has.
- An undo brings back the branch's inputs from before its latest edit, as far back as its history
  goes, whatever has been done on other branches. A graft is one edit.
- A new branch has the same inputs as the one that it was made from, and a switch lands on the
  branch that was named.
- A restore brings back the branch that was last dropped under that name, with the same inputs and
  undo history, whatever other commands or merges came between. It goes last, and changes no other
  branch, nor which one is current, nor the cursor.
- The text that's written for a run reads back with the same branches, the same inputs and the same
  current branch.
- The text of an export reads back as just the current branch, with the same name and inputs.
- An export is refused unless OUT is missing, has no bytes, or reads as a run of one branch. Telling
  a damaged run from a whole one is only tested, and so is handing OUT's bytes to that rule.
- An export is refused if it would lose or change a branch in the run's own file. That's proved for
  a file that this program wrote, and noticing that OUT is that file is only tested.
- An export is tried only with `--export`, only if the run's file was there to read, and only once
  running and saving the commands has reported success. With `--export`, the full-screen editor
  isn't opened.
- Merging two editors' work keeps every branch that either has changed or added, and every one that
  both have alike. A branch whose inputs it keeps has the same undo history, even under a new name.
  In any other, one undo brings back the inputs from just before the merge, and the earlier history
  follows.
- The processor marks a frame as ignoring input exactly when the game didn't ask for the pad, and a
  marked frame would be the same with any other buttons.
- A snapshot comes back exactly as it was taken, whatever others are added, thinned or discarded.
- An edit keeps every snapshot from before the first frame of its range.
- The memory that holds an editor's snapshots never grows. A script may use several editors, and
  their shares together fit in the allowance.
- Neither the full-screen editor nor a script is started with an allowance over 1G.

### Where the proofs stop

**It isn't proved that the translated game agrees with the processor.** All of it is reached through
one function, `replay.step`. The assumption is `replay.is_exact`, in src/exactness.stet: from any
frame of any run, a step leaves every byte as the processor would, and reports the same lag. `stet
prove` also lists that it takes such a step, the search for a door and the reading of a file to
return. These are proved on that assumption:

- The state that an editor gives for any frame is exactly that of a fresh run of its current inputs.
  So are its lag marks and its ranges of lag, which are in order and never touch.
- No snapshot is ever stale.
- An edit, an undo, a switch, or taking on a merged run or a script's job, discards exactly the
  snapshots that could depend on it. Adding, dropping or restoring a branch discards none.

**Nor is it proved that the game only counts up:** that in each frame the level number and the
deaths stay the same or go up by one, apart from the deaths wrapping. That's `search.counts_up`, and
these are proved on both assumptions:

- The door that an editor finds is that of a fresh run of its current inputs, and it finds none only
  if there's none.
- The splits and the times that are worked out for a branch are those of a fresh run: which levels
  there are, their frames, how many ignored input, the first death and whether they're finished.
- A graft keeps the frames before the level. Then the game reads just what it read in the other
  branch's level, and what it read here after the door. Each ignored frame among those holds the
  next read, and the run ends on the last.
- A graft is refused if the current branch doesn't reach the level, or else if the other branch
  doesn't finish it. Given a real level and branch, its only other refusal is for the run's length.

## What's checked as it runs

- That a script's jobs give back no more editors than they borrowed, and each with the right share
  of the allowance.
- That a script never has a merge to undo.
- That thinning needs no spare room, each time that it writes.

## What's only tested

- The assumptions above. Tests run the very functions that they're stated with, in generated runs
  through all three levels and where the counters wrap, and the first at every frame of the winning
  run.
- That the same reads give the same play. So it's only tested that after a graft the hero has the
  same path, coins and deaths in each level, that a run that won still wins, and that the cursor is
  on the new door. That leaves out what the run's very last turn does after the last read.
- Printing splits and comparisons, with their differences, and which door `]` and `[` choose.
- That the processor, the chips and the game do what they should.
- That a script prints the same however it's cut into jobs, and that a job always finds an editor.
- Turning keys into commands, which frames `list` and `lag` cover, and where an edit leaves the
  cursor.
- That `undo`, `branch`, `switch`, `drop`, `restore`, `splits`, `compare` and `graft` are accepted
  when they're typed correctly, and the wording of each refusal.
- Turning a frame's state and its lag into what's printed or on the screen, and fitting that in 80
  columns.
- That snapshots are taken at all, that they're dense near the cursor, and how many frames a move,
  or a script of `list` and `lag`, has to replay.
- Reading a whole file that was written by hand, and refusing a damaged one.
- That every command of a script is run, in order, before the run is saved, and that the file is
  left alone if a command or the allowance is refused.
- Getting a run's text onto the disk, through crashes, power cuts, failed saves and two editors at
  once. That includes working out which branches each of them has changed, for a merge.
- That an export is of the run as the last command left it, and reaches OUT whole or not at all.
  Also that commands print and are saved the same with an export.
- The notice of a merge, and printing your version after a merge on the way out.
- That the screen's warning about saving goes once a save has worked, and other messages stay.

The editor is also compared with a plain model, which assumes nothing. That starts from runs of 140
and 10,000 frames, with the full-screen editor's snapshots and with a script's.
