# Reviews

## 2027-01-07, at 702c431 (after `--export`)

No bug was found. These do what NOTES.md says, but can cost a player their work.

### For the owner to decide
1. **Exporting from a file that doesn't exist empties OUT.** With a real my.run and no best.run yet,
   `runedit --export my.run best.run` prints nothing, exits with 0, and leaves my.run as one branch
   with no frames. Every input is gone, and there's no copy. A typo (`runedit my.rnu --export
   best.run`) or a forgotten FILE (`runedit 'switch slow' --export best.run`) does the same to
   best.run, which may then be sent out empty. NOTES.md says that swapped names overwrite "as `cp`
   would", but `cp` refuses a missing source. I'd refuse this too, when there are no commands.
2. **An export replaces any other file without a word.** If both runs exist, `runedit best.run
   --export my.run` exits with 0, and my.run's other branches are gone. That's the second open
   question in NOTES.md. `-s edits.txt --export edits.txt` replaces the script in the same way.
3. **An open editor gives up its saved edits if the file is replaced.** Open my.run, press `a`, let
   it save, copy an older my.run over it, and press Tab. The editor says "Merged", takes the older
   main, and has nothing to undo, though it held the only copy of the edit. An export onto the open
   file does the same.
4. **Edits that can't be saved are lost if the terminal closes.** With the file damaged while it's
   open, `q` and SIGTERM print the run, but a closed window leaves no copy anywhere.

### What was tried
- A separate emulator of game.asm, on 180 million frames of play that explored all the levels. All
  5.6 million state checksums from `show` agreed, with allowances from 0 to 1M.
- A separate model of the commands, on 480,000 of them in random scripts, half of which exported.
  The text, apart from pictures and sound, and the saved and exported files all agreed. Each of the
  8,700 grafts kept every level's path, coins and deaths.
- Exports to folders, pipes, /dev/stdout, long and non-UTF-8 names, and the run's own file through
  hard, soft and dangling links. Also from a pipe, into `| head`, past a limit on file size, killed
  partway, and from four programs at once. OUT was always whole, and no edit that exited with 0 was
  lost.
- Files with CR LF, joined to themselves, or cut short at every byte, and a script with a BOM.
- The full-screen editor with signals, a closed terminal, held and pasted keys, windows from 1 by 1
  up, a deleted or damaged file, and two editors at once. Moving near the cursor took at most 3 ms
  in a run of 100 million frames.
- The longest branch: an export took 0.06 s, and playing to its last frame took 34 s. Also 20,000
  branches, and a script of a million edits.

Not tried: file permissions, a full disk or a power cut.

## 2027-01-07, at f18f4f1 (a second look at the same code)

No wrong answer, panic or lost input was found. There's one bug, which costs only time.

### Bug: a script that lists its way through a long run takes minutes
    cp examples/win.run t.run
    yes $'append 30 RB\nappend 20 RAB' | head -40000 | runedit t.run 'delete 442..end' -s -
    seq 1000000 | sed 's/^/list /' > list.txt
    runedit t.run -m 64K -s list.txt

It should take a second or two, since it asks for each frame once, in order, and edits nothing. The
same marks take 0.2 s as one `list 1..1000000`, and 1.5 s at 64K with a `goto N` before each
`list N`. But it had printed less than half when I stopped it after 3 minutes on four cores. With
the default allowance it takes 49 s, and the time grows with the square of the length.

Shorter scripts have it too. At 64K, the first hour (216,000 lines) takes 36 s against 0.4 s with
the `goto`s, and a `lag` for each second of the run (16,666 lines) takes 37 s. NOTES.md lets a small
allowance be slower, but the same allowance is quick with the `goto`s. It takes a generated script
and a long run, so few players will meet it.

### For the owner to decide
The four above are still open. These are smaller.
1. **A second `--script` silently replaces the first.** `runedit my.run -s one.txt -s two.txt` exits
   with 0, and one.txt's edits were never made. With two `--export`s, the first OUT is left as it
   was, and may be sent out stale. I'd refuse both.
2. **Ctrl-Z doesn't save first.** Press `x`, and Ctrl-Z within a quarter of a second. An export from
   the shell then lacks the edit that the screen showed. It's saved once the editor resumes or ends.
3. **A merge on the way out isn't mentioned.** If another editor has changed main, then `x` and a
   quick `q` print nothing, and the edit is on main-2, which is now the current branch.
4. **One edit of a huge range takes 3 to 5 bytes of memory for each frame.** `press 1..end B` on a
   billion frames, in a file of four lines, took 4.7 GB. NOTES.md sets no limit on that.

### What was tried
- Pictures and sound, which the last review left out. A separate emulator and renderer agreed with
  all of `show`'s text on 100,000 frames, in order and shuffled, with allowances from 0 to 1M.
- The full-screen editor in tmux, against a model, through 15,000 random keys and commands with
  pins, doors, Tab and undo. All 3,600 screens agreed, in color and without, as did the saved files.
  Also other terminals' key codes, odd keys at the prompt, and Ctrl-Z and `fg`.
- The translated game against the processor, in every byte and lag mark, on 355 million short
  replays that began and ended anywhere in a turn, from all over the four levels. None differed.
- On the simulated disk only: a full disk at each of 140 sizes, denied files, and kills and power
  cuts during an edit with an export. On the real one, a save kept the file's mode.
- An open file whose folder was made late, remade, moved or linked, and a link pointed elsewhere.
  A terminal closed just after an edit, while playing, stalled or under `nohup`, lost nothing.
- Options in each order and spelling, a script from a pipe, and closed or full standard streams.
- The time of 16 shapes of script, most at four allowances. With 48 branches of an hour, or one of
  20 million frames, no key took over 70 ms, even with a distant pin or during a save.
