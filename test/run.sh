#!/bin/sh
# Tests the output and exit codes of the built program, $PROGRAM. It runs in an empty folder.
set -eu

# Runs the program, saves what it prints in the files out and err, and checks its exit code.
expect_exit() {
  expected_code=$1
  shift
  code=0
  "$PROGRAM" "$@" > out 2> err || code=$?
  if [ "$code" != "$expected_code" ]; then
    echo "$*: expected exit code $expected_code, but got $code: $(cat err)"
    exit 1
  fi
}

expect_text() {
  grep -qF -- "$2" "$1" || { echo "expected '$2' in $1, but got: $(cat "$1")"; exit 1; }
}

# The run is in another folder, which the program's limits have to allow.
mkdir runs
expect_exit 0 runs/my.run 'append 100 RB' 'show 80'
expect_text out 'deaths 1'
expect_exit 0 runs/my.run 'branch jump' 'press 45..60 A' 'show 80'
expect_text out 'deaths 0'

printf 'switch main\nlag\n' > script
expect_exit 0 runs/my.run --script script
expect_text out '1..22 72..93'
[ "$(ls -A runs)" = my.run ]

expect_exit 1 runs/my.run 'show 101'
expect_text err 'past the end'
expect_exit 2 script show
expect_text err "isn't a run"
expect_exit 3 no-folder/my.run 'append 1'
expect_text err "can't save"

# An export may go to another folder, but not over the run's own file, under any of its names.
mkdir sent
expect_exit 0 runs/my.run 'switch jump' --export sent/best.run
[ "$(ls -A sent)" = best.run ]
expect_exit 0 sent/best.run branches
[ "$(cat out)" = '> jump, 100 frames' ]
expect_exit 3 runs/my.run 'append 1' branches --export no-folder/best.run
expect_text err no-folder/best.run
expect_text out '> jump, 101 frames'
cp runs/my.run before
ln -s runs/my.run link
for own in runs/my.run sent/../runs/my.run link; do
  expect_exit 3 runs/my.run --export "$own"
  expect_text err "$own: it's the run's own file"
  cmp before runs/my.run
done

# Nor may it replace another run of several branches, even through a link, or come from no file.
expect_exit 3 sent/best.run --export link
expect_text err "link: it's a run with 2 branches"
ln -s runs/missing.run dangling
expect_exit 2 dangling --export sent/best.run
expect_text err dangling
cmp before runs/my.run

# The longest branch that there can be is exported whole.
printf 'runedit 1\nbranch main\nbranch long\n4294967294 R\ncurrent long\n' > runs/long.run
expect_exit 0 runs/long.run 'append 1 A' --export sent/best.run
printf 'runedit 1\nbranch long\n4294967294 R\n1 A\ncurrent long\n' | cmp - sent/best.run

# Only the built program really sets the allowance aside, as it does for `snapshots`.
expect_exit 2 runs/new.run --memory 1T 'append 5 R' snapshots
expect_text err 1G
[ ! -s out ]
[ ! -e runs/new.run ]
expect_exit 0 runs/new.run --memory 1G 'append 5 R' snapshots
expect_text out 'of 1,073,741,824 bytes'

# The largest count works, and a longer run can still be opened, edited and undone.
printf 'runedit 1\nbranch main\n25000000 R\ncurrent main\n' > runs/big.run
expect_exit 0 runs/big.run 'append 10000000' 'insert 1 10000000 RB' 'delete 1..30000000' branches \
  undo branches
[ "$(cat out)" = "$(printf '> main, 15,000,000 frames\n> main, 45,000,000 frames')" ]

# The hero dies every 71 frames, so here the deaths wrap twice before the winning run begins. It's
# grafted into a run that plays on for as long after its win.
winning=$(grep '^[0-9]' "$(dirname "$0")/../examples/win.run")
printf 'runedit 1\nbranch late\n10000350 RB\n%s\nbranch main\n%s\n10000000 L\ncurrent main\n' \
  "$winning" "$winning" > runs/levels.run
expect_exit 0 runs/levels.run 'compare late' 'graft 1 late' 'list here' splits 'show door3' \
  branches undo splits
expect_text out 'level 1: 441 against 10,000,791 (-10,000,350, total -10,000,350)'
expect_text out '> 10000791 .RU..B'
expect_text out 'level 1: 1..10000791, 10,000,791 frames, 3,098,722 ignored, first death on 71'
expect_text out 'won on frame 10001903'
expect_text out '> main, 20,001,934 frames'
expect_text out 'level 3: 1109..1553, 445 frames, 31 ignored'
