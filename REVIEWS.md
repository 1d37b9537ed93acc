# Reviews

## 2027-01-07, at 702c431 (after `--export`)

No bug was found. These do what NOTES.md says, but can cost a player their work.

### For the owner to decide
1. **Exporting from a file that doesn't exist empties OUT.** With a real my.run and no best.run yet,
   `runedit --export my.run best.run` prints nothing, exits with 0, and leaves my.run as one branch
   with no frames. Every input is gone, and there's no copy. A typo (`runedit my.rnu --export
   best.run`) or a forgotten FILE (`runedit 'switch slow' --export best.run`) does the same to
   best.run, which may then be sent out empty. NOTES.md says that swapped names overwrite "as `cp`
   would", but `cp` refuses a missing source. I'd refuse this too, when there are no commands.
2. **An export replaces any other file without a word.** If both runs exist, `runedit best.run
   --export my.run` exits with 0, and my.run's other branches are gone. That's the second open
   question in NOTES.md. `-s edits.txt --export edits.txt` replaces the script in the same way.
3. **An open editor gives up its saved edits if the file is replaced.** Open my.run, press `a`, let
   it save, copy an older my.run over it, and press Tab. The editor says "Merged", takes the older
   main, and has nothing to undo, though it held the only copy of the edit. An export onto the open
   file does the same.
4. **Edits that can't be saved are lost if the terminal closes.** With the file damaged while it's
   open, `q` and SIGTERM print the run, but a closed window leaves no copy anywhere.

### What was tried
- A separate emulator of game.asm, on 180 million frames of play that explored all the levels. All
  5.6 million state checksums from `show` agreed, with allowances from 0 to 1M.
- A separate model of the commands, on 480,000 of them in random scripts, half of which exported.
  The text, apart from pictures and sound, and the saved and exported files all agreed. Each of the
  8,700 grafts kept every level's path, coins and deaths.
- Exports to folders, pipes, /dev/stdout, long and non-UTF-8 names, and the run's own file through
  hard, soft and dangling links. Also from a pipe, into `| head`, past a limit on file size, killed
  partway, and from four programs at once. OUT was always whole, and no edit that exited with 0 was
  lost.
- Files with CR LF, joined to themselves, or cut short at every byte, and a script with a BOM.
- The full-screen editor with signals, a closed terminal, held and pasted keys, windows from 1 by 1
  up, a deleted or damaged file, and two editors at once. Moving near the cursor took at most 3 ms
  in a run of 100 million frames.
- The longest branch: an export took 0.06 s, and playing to its last frame took 34 s. Also 20,000
  branches, and a script of a million edits.

Not tried: file permissions, a full disk or a power cut.
