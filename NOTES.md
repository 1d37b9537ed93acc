# Notes

## Open questions
- **Which snapshots "could depend" on an edit?** I took the narrow reading. They're the ones from
  the first frame whose buttons really differ and which reads the pad. So setting a frame to what
  it already holds, or changing a frame that ignores input, discards nothing.
- **What does the memory allowance cover?** All the snapshots, of which there could be any number.
  The inputs are the player's work and can't be thinned, so they're outside it, at two bytes for
  each change of buttons or 1,024 frames. So are output that's waiting to be printed, and undo
  history, at a byte for each frame that an edit replaced. Should that have a limit? 500 edits of a
  whole million-frame run take 500 MB.
- **Should a run's length have a lower limit?** The spec gives none, so I added none. But a mistyped
  count can ask for billions of frames, and an edit takes about two bytes for each while it's made.
  Four billion freeze the full-screen editor for half a minute, and are then saved.
- **Should a drop be undoable?** It isn't, and it's saved at once, so dropping the wrong branch
  loses it for good.
- **Where should a run go that can't be saved?** The full-screen editor prints it, so it's lost if
  the terminal has been closed. A second file would save it, but the program may only write the one
  that it was given.
- **Must a file end with a newline?** It needn't, since it may be written by hand. So one that's cut
  from `current main-2` to `current main` opens on the wrong branch, though with all of its inputs.
- **How dense must a script's snapshots be?** The spec gives no number. They still thin out with
  distance, but are about 64 frames apart at the closest, unless the script asks for `snapshots`.

## Rules that must always hold
1. Any frame that I'm shown is exactly what a fresh run of my current inputs would produce.
2. An edit discards only the snapshots that could depend on it.
3. I never lose an input or a branch: not by thinning, by editing another branch, by a crash during
   a save, or because the file is open twice.
4. Snapshots never take more memory than I allowed.
5. A frame is marked as ignoring input only if no buttons could have changed it, and every frame
   that didn't read the pad is marked.
6. Frames near the cursor come up at once, however long the run is.
7. The screen never says that it can't save once all of my edits are saved.

## Other rules
- Frame 0 is power-on. Frame n shows the console after it has played the nth input, and no frame
  past the last input can be shown.
- A branch has at most 4,294,967,295 frames, which is as far as the console counts.
- A missing file is an empty branch named main, and is created by the first edit.
- A branch's name is one printable word. A new branch never replaces an old one, and the current
  one can't be dropped.
- An edit leaves the cursor on the last frame that it wrote, or on the one after those it deleted.
- Each branch has its own undo history, which lasts until the program ends, or until a merge puts
  another editor's version in place of ours. Dropping a branch can't be undone.
- Snapshots are of the current branch, and aren't saved. A switch keeps those that both branches
  share. A script may also keep some of other branches, inside the same allowance.
- A small allowance is only slower, even 0. One of many megabytes is slower for long jumps, which
  pass every snapshot on the way. One over 1G is refused before anything is run or saved, with exit
  code 2. It's set aside whole, so on a machine that can't give even that much, it ends the
  full-screen editor, or a script that has `snapshots` and has been saved, with exit code 102.
- If another editor has saved the file meanwhile, commands given as arguments or in a script save
  nothing, and exit with 3. The full-screen editor merges, and where both changed a branch, its own
  version gets a name such as main-2. A merge brings back a branch that only the other one dropped.
- A save that fails may still have replaced the file. The full-screen editor tries again, and
  doesn't take that file for another editor's. Its warning goes as soon as a retry works, and any
  message that it covered, such as the notice of a merge, is then shown until the next key.
- If the full-screen editor still can't save when it ends, it prints the run and exits with 3.
- The full-screen editor opens on the first frame that reads the pad. It draws the picture in
  characters on a terminal with fewer than 256 colors, as `show` always does.
- So that it fits in 80 columns, the full-screen editor leaves out the hero's place and speed once
  the game is won. It shortens a long name with an ellipsis, and so does its list of frames with a
  number of more than seven digits.
- Sound is drawn as notes and a waveform, and isn't played.
- A saved run has only inputs, so the console and the game must keep behaving exactly as they do.
  The game is written twice, in game.asm and in its translation, and the two must agree.
