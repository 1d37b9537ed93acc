# runedit

An editor for perfect playthroughs of a built-in toy console. Change one button press, and see what
it does at once.

The console has a 16-bit processor, a picture chip and a sound chip, and runs a platform game that's
written in its own assembly language (src/game.asm). Cross three levels, and press Up at each door.
A jumps, B runs and Down dives. The game misses the pad while a level loads and when a crowd slows
it down, and the editor marks those frames.

## Running it

    stet build -o out/runedit
    cp examples/win.run my.run
    out/runedit my.run

That fills the terminal (80 by 24) with the inputs and the picture, and saves as you edit. The
example wins on frame 1553. See if you can beat it.

| Key | What it does |
|-|-|
| Up, Down, Page Up, Page Down, Home, End | Moves the cursor. Space plays. |
| `l` `r` `u` `d` `a` `b` | Presses or releases that button in this frame |
| Enter, `i`, `x`, `z` | Repeats, inserts or deletes a frame, or undoes an edit |
| `p` | Pins this frame in the picture, so you can go back and watch what an edit does to it |
| Tab | Goes to the next branch |
| `:`, `?`, `q` | Takes a command, lists the keys, or quits |

Commands also work as arguments, or from a file with `--script`. Here the hero runs into an enemy,
and on a new branch jumps clear of it:

    out/runedit new.run 'append 100 RB' 'show 80' lag
    out/runedit new.run 'branch jump' 'press 45..60 A' 'show 80' branches
    out/runedit my.run --memory 16K 'goto end' snapshots
    out/runedit my.run help

They're saved only if all of them work. The exit code is 1 if one is refused, 2 if an argument or a
file can't be used, and 3 if the run couldn't be saved.

## How it works

All of the console's state is 2 KiB. A snapshot is its XOR with the snapshot before, without the
zeros, and takes about 50 bytes. Snapshots live in one block of `--memory` bytes, 1M by default.
That buys one for every frame within 1,024 of the cursor, every second frame within twice that, and
so on. When the block fills, those that the cursor has left behind are merged into their neighbors.

Frames are replayed by a translation of the game into Stet, which leaves every byte as the processor
would. A frame takes about 10 ns, or 80 in a crowd, so the first trip through a million frames (4.6
hours) takes under a tenth of a second. An edit far before the frame that you're watching has to
replay everything between them.

Commands that come as arguments or a script are checked and saved without playing a frame. Meanwhile
they're cut into jobs, which are played on up to eight cores and printed in order. The jobs share
the allowance, and take at most one snapshot in 64 frames, since replaying is cheaper than that. If
one of the commands is `snapshots`, a single editor plays them all and takes every snapshot
described above, which is about 15 times slower.

bench/sitting.py writes 10,000 edits to eight branches of an hour each, which print 69 MB. On four
cores they take about 0.13 s and 13 MB, with the default allowance or with 64K.

The layers, from the bottom:

- `processor`, `sound` and `machine` are the console, an instruction at a time.
- `level`, `hero`, `enemy` and `turn` are the translated game. `terrain` and `coast` hurry through
  its quiet turns, and `replay` chooses among those and the processor.
- `delta`, `gap_buffer` and `chain` store snapshots, and `timeline` replays and thins.
- `inputs`, `movie` and `history` have the branches, and `editor` joins them to the timeline.
- `commands`, `action`, `report` and `printout` run a command. `script`, `job` and `playback` run
  many, and `app` and `screen` are the full-screen editor.

## What's proved

These are about calls that return. They don't rule out a crash.

- A snapshot comes back exactly as it was taken, whatever others are added, thinned or discarded.
- An edit keeps every snapshot from before the first frame of its range.
- When the processor marks a frame as ignoring input, that frame would be the same with any other
  buttons.
- Replaying and thinning change no input and no branch. An edit or an undo changes no other branch,
  and adding or dropping a branch leaves the others alone.
- Merging two editors' work keeps every branch that either has changed or added.
- The block that holds an editor's snapshots is always exactly the size that it was given.

## What's only tested

- That the state and the lag marks of any frame are exactly those of a fresh run of the current
  inputs, after any edits, undos, branch changes and thinning. The translated game is compared with
  the processor byte for byte.
- That an edit, an undo or a switch discards just the snapshots that could depend on it.
- That an edit changes just its own range of frames, and that an undo restores it.
- That a script prints the same however it's cut into jobs, and that their blocks together fit in
  the allowance.
- That the processor, the chips and the game do what they should, and that every frame that didn't
  read the pad is marked.
- Turning commands and keys into edits, and turning a frame's state into what's on the screen.
- That snapshots are dense near the cursor, and how many frames a move has to replay.
- The file format, and saving through crashes, power cuts and two editors at once.
- That thinning needs no spare room. That's also checked each time that it writes.
