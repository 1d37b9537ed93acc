# Notes

## Rules that must always hold
1. Any frame, door, split or comparison that I'm shown is exactly what fresh runs of those inputs
   would give.
2. An edit discards only the snapshots that could depend on it. They're those from the first frame
   whose buttons really differ and which reads the pad. So setting a frame to what it already holds,
   or changing a frame that ignores input, discards nothing.
3. I never lose an input or a branch: not by thinning, by editing another branch, by a crash during
   a save, or because the file is open twice.
4. Snapshots never take more memory than I allowed.
5. A frame is marked as ignoring input only if no buttons could have changed it, and every frame
   that didn't read the pad is marked.
6. Frames near the cursor come up at once, however long the run is.
7. The screen never says that it can't save once all of my edits are saved.
8. A restored branch is exactly the one that I last dropped under that name in this editor, with its
   undo history, and restoring it changes no other branch.
9. When an allowance or a count is refused, my file is as it was.
10. After a graft, the hero plays that level just as on the other branch, and the other levels just
    as before: the same path, coins and deaths. A run that won still wins. What the run's very last
    turn does after the last read is no part of this.
11. `splits` and `compare` change no input and don't move the cursor.
12. An export has exactly the inputs of its branch, frame for frame, and never replaces a file that
    has several branches, or that has something other than a run in it.
13. Right after a merge, I can get back every branch exactly as I had it just before. That doesn't
    cover one that I had dropped.
14. A script that lists its way forward through a run, and edits nothing, takes time in proportion
    to the run and the script, and not to their product.
15. The console and the game keep behaving exactly as they do, since a saved run has only inputs.
    The game is written twice, in game.asm and in its translation, and the two agree.

## Other rules

### Frames and branches
- Frame 0 is power-on. Frame n shows the console after it has played the nth input, and no frame
  past the last input can be shown.
- A branch has at most 4,294,967,295 frames, which is as far as the console counts. The limit of
  10,000,000 frames on one `insert` or `append` is checked before that.
- A branch's name is one printable word. A new branch never replaces an old one, and the current
  one can't be dropped.
- An edit leaves the cursor on the last frame that it wrote, or on the one after those it deleted.
- Each branch has its own undo history, which lasts until the program ends.
- `restore` is refused if a branch has that name now, even one that a merge brought in, or else if
  none was dropped. Dropped branches aren't in the file, and a restored one is saved and merged like
  one that has just been made. In the full-screen editor, a drop says how to bring the branch back.

### Levels
- Level 1 begins on frame 1, and the others after the door before. A level with no door is
  unfinished, and runs to the end. Frames after the third door belong to no level.
- `door1` to `door3` are those of the current branch, as it is when the command runs. One that isn't
  reached is refused.
- `splits` has a line for each level that has frames. A death is a frame on which the deaths in
  `show` go up, so every 65,536th, which takes them back to 0, isn't one.
- `compare` counts an ignored frame as a difference too. It has a line for each level that either
  branch finishes, and a difference is ours minus theirs. Counts and differences have commas, and
  frame numbers don't.
- A graft is an edit of every frame from the level's start, even if it changes nothing. If this
  branch hadn't finished the level, none of its inputs after that start are kept. A graft is refused
  for the first of these: a level that isn't 1 to 3, an unknown branch, no door before the level
  here, no door of that level there, and a run that would be too long.

### Snapshots and the allowance
- The allowance covers only snapshots. Inputs, undo history, dropped branches and output that's
  waiting to be printed are outside it, and have no limit. So is the one console, of 2 KiB, from
  which an editor plays on to the next `list` or `lag`. That keeps rule 14 even with no allowance.
- Snapshots are of the current branch, and aren't saved. A script may also keep some of other
  branches, inside the same allowance.
- A small allowance is only slower, even 0. One of many megabytes is slower for long jumps, which
  pass every snapshot on the way. One over 1G is refused with exit code 2. It's set aside whole, so
  on a machine that can't give that much, it ends the full-screen editor, or a script that has
  `snapshots` and has been saved, with exit code 102.
- `snapshots` doesn't count the frames that are played to find a door, a split or a graft's reads.

### Options and files
- `--script` or `--export` given twice is refused with exit code 2, before anything is run or
  written. Of several `--memory` options, just the last counts.
- A missing file is an empty branch named main, and is created by the first edit. With `--export`,
  it's refused with exit code 2, before anything is run or written. A file needn't end with a
  newline.
- An export is made after the save and before the commands print, so `| head` can't cut it off, and
  a failure is said at once. It takes its turn with any editor that's saving OUT, and alone it
  doesn't change the run's file. It's refused if OUT is that file, under any of its names, unless
  that has just the exported branch already. A file of only spaces or newlines is refused too.
- If another editor has saved the file meanwhile, commands given as arguments or in a script save
  nothing, and exit with 3.

### The full-screen editor
- A merge that replaces a branch's inputs, current or not, doesn't move the cursor, and nor does its
  undo, unless the branch gets too short for it. Its notice says that undo brings those branches
  back, and names as many as fit in 80 columns. If it's made as the editor ends, the whole run is
  printed as it was just before, the editor says so, and it still exits with 0. A merge brings back
  a branch that only the other editor dropped.
- A save that fails may still have replaced the file. The editor tries again, and doesn't take that
  file for another editor's. So it keeps trying even if the edits are undone. Any message that its
  warning covered, such as the notice of a merge, is shown once a retry works, until the next key.
  If it still can't save when it ends, it prints the run and exits with 3.
- It opens on the first frame that reads the pad. It draws the picture in characters on a terminal
  with fewer than 256 colors, as `show` always does.
- So that it fits in 80 columns, it breaks a line of splits that's too wide, and leaves out the
  hero's place and speed once the game is won. It shortens a long name with an ellipsis, and so does
  its list of frames with a number of more than seven digits.
- Sound is drawn as notes and a waveform, and isn't played.
