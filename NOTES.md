# Notes

## Rules that must always hold
1. Any frame that I'm shown is exactly what a fresh run of my current inputs would produce.
2. An edit discards only the snapshots that could depend on it.
3. I never lose an input or a branch: not by thinning, by editing another branch, by a crash during
   a save, or because the file is open twice.
4. Snapshots never take more memory than I allowed.
5. A frame is marked as ignoring input only if no buttons could have changed it, and every frame
   that didn't read the pad is marked.
6. Frames near the cursor come up at once, however long the run is.
7. The screen never says that it can't save once all of my edits are saved.
8. A restored branch is exactly the one that I dropped, and restoring it changes no other branch.
9. When an allowance or a count is refused, my file is as it was.
10. After a graft, the hero plays that level just as on the other branch, and the other levels just
    as before: the same path, coins and deaths. A run that won still wins. What the run's very last
    turn does after the last read is no part of this.
11. Every door, split and comparison is what fresh runs of those branches would give.
12. `splits` and `compare` change no input and don't move the cursor.
13. An exported run has exactly the inputs of its branch, frame for frame.
14. An export never replaces a file that has several branches, or that has something other than a
    run in it.
15. Right after a merge, I can get back every branch exactly as I had it just before. That doesn't
    cover one that I had dropped.
16. A script that lists its way forward through a run, and edits nothing, takes time in proportion
    to the run and the script, and not to their product.

## Other rules
- Frame 0 is power-on. Frame n shows the console after it has played the nth input, and no frame
  past the last input can be shown.
- A branch has at most 4,294,967,295 frames, which is as far as the console counts.
- One `insert` or `append` adds at most 10,000,000 frames, and that's checked before the branch's
  length. No other edit has that limit, and nor does an undo or a file.
- Without `--export`, a missing file is an empty branch named main, and is created by the first
  edit. A file needn't end with a newline.
- A branch's name is one printable word. A new branch never replaces an old one, and the current
  one can't be dropped.
- An edit leaves the cursor on the last frame that it wrote, or on the one after those it deleted.
  A graft leaves it on the level's new door.
- Each branch has its own undo history, which lasts until the program ends. A merge that replaces a
  branch's inputs with the file's is one edit of that branch, current or not. Neither it nor its
  undo moves the cursor, unless the branch gets too short for it.
- `restore` brings back the branch that this editor last dropped under that name, with its inputs
  and its undo history. It goes last in `branches`, and the current branch and the cursor stay where
  they are. It's refused if a branch has that name now, or else if none was dropped.
- Dropped branches are kept through saves and merges until the program ends, and aren't in the file.
  A restored one is saved and merged like one that has just been made. In the full-screen editor, a
  drop says how to bring the branch back.
- A level's door is the frame on which the level number in `show` goes up. Level 1 begins on frame
  1, and the others after the door before. A level with no door is unfinished, and runs to the end.
  Frames after the third door belong to no level.
- `door1` to `door3` are those frames of the current branch, as it is when the command runs. One
  that isn't reached is refused. `]` and `[` go to the nearest door after or before the cursor.
- `snapshots` doesn't count the frames that are played to find a door, a split or a graft's reads.
- `splits` has a line for each level that has frames. A death is a frame on which the deaths in
  `show` go up, so every 65,536th, which takes them back to 0, isn't one. The full-screen editor
  breaks a line of splits that's wider than 80 columns.
- `compare` gives the first frame whose buttons differ, even an ignored one, or that only one branch
  has. It has a line for each level that either finishes, and a difference is ours minus theirs.
  Counts and differences have commas, and frame numbers don't.
- A graft keeps the frames before the level. Then the game gets what it read in the other branch's
  level, and then, if this branch had finished the level, all that it read here after that door.
  Each ignored frame among these holds the next read, and the run ends on the last read. It's one
  edit, of every frame from the level's start, even if it changes nothing.
- A graft is refused for the first of these: a level that isn't 1 to 3, an unknown branch, no door
  before the level here, no door of that level there, and a run that would be too long.
- The snapshots that "could depend" on an edit are those from the first frame whose buttons really
  differ and which reads the pad. So setting a frame to what it already holds, or changing a frame
  that ignores input, discards nothing.
- The allowance covers only snapshots. Inputs, undo history, dropped branches and output that's
  waiting to be printed are outside it, and have no limit. So is the one console, of 2 KiB, from
  which an editor plays on to the next `list` or `lag`. That keeps rule 16 even with no allowance.
- Snapshots are of the current branch, and aren't saved. A switch keeps those that both branches
  share. A script may also keep some of other branches, inside the same allowance.
- A small allowance is only slower, even 0. One of many megabytes is slower for long jumps, which
  pass every snapshot on the way. One over 1G is refused before anything is run or saved, with exit
  code 2. It's set aside whole, so on a machine that can't give even that much, it ends the
  full-screen editor, or a script that has `snapshots` and has been saved, with exit code 102.
- If another editor has saved the file meanwhile, commands given as arguments or in a script save
  nothing, and exit with 3. The full-screen editor merges, and where both changed a branch, its own
  version gets a name such as main-2, and takes its undo history along. A merge brings back a branch
  that only the other one dropped.
- The notice of a merge that replaced some branches says that undo brings them back, and names as
  many as fit in 80 columns. If that merge is made as the editor ends, it prints the run as it was
  just before, says so, and still exits with 0.
- A save that fails may still have replaced the file. The full-screen editor tries again, and
  doesn't take that file for another editor's. So it keeps trying even if the edits are undone. Its
  warning goes as soon as a retry works, and any message that it covered, such as the notice of a
  merge, is then shown until the next key.
- An export to the run's own file, under any of its names, is refused unless that has just the
  exported branch already. A file of only spaces or newlines has bytes, so it's refused too.
- An export replaces all of OUT or none of it, and takes its turn with any editor that's saving OUT.
  It's made after the save and before the commands print, so `| head` can't cut it off. If it fails,
  that's said at once, and the commands still print.
- `--script` or `--export` given twice is refused with exit code 2, before anything is run or
  written. Of several `--memory` options, just the last counts.
- An export alone doesn't change the run's file. With `--export`, that file has to exist already,
  even if there are commands. If it doesn't, nothing is run or written, and the exit code is 2.
- If the full-screen editor still can't save when it ends, it prints the run and exits with 3.
- The full-screen editor opens on the first frame that reads the pad. It draws the picture in
  characters on a terminal with fewer than 256 colors, as `show` always does.
- So that it fits in 80 columns, the full-screen editor leaves out the hero's place and speed once
  the game is won. It shortens a long name with an ellipsis, and so does its list of frames with a
  number of more than seven digits.
- Sound is drawn as notes and a waveform, and isn't played.
- A saved run has only inputs, so the console and the game must keep behaving exactly as they do.
  The game is written twice, in game.asm and in its translation, and the two must agree.
