#!/bin/sh
# Tests the output and exit codes of the built program, $PROGRAM. It runs in an empty folder.
set -eu

# Runs the program, saves what it prints in the files out and err, and checks its exit code.
expect_exit() {
  expected_code=$1
  shift
  code=0
  "$PROGRAM" "$@" > out 2> err || code=$?
  if [ "$code" != "$expected_code" ]; then
    echo "$*: expected exit code $expected_code, but got $code: $(cat err)"
    exit 1
  fi
}

expect_text() {
  grep -qF -- "$2" "$1" || { echo "expected '$2' in $1, but got: $(cat "$1")"; exit 1; }
}

# The run is in another folder, which the program's limits have to allow.
mkdir runs
expect_exit 0 runs/my.run 'append 100 RB' 'show 80'
expect_text out 'deaths 1'
expect_exit 0 runs/my.run 'branch jump' 'press 45..60 A' 'show 80'
expect_text out 'deaths 0'

printf 'switch main\nlag\n' > script
expect_exit 0 runs/my.run --script script
expect_text out '1..22 72..93'
[ "$(ls -A runs)" = my.run ]

expect_exit 1 runs/my.run 'show 101'
expect_text err 'past the end'
expect_exit 2 script show
expect_text err "isn't a run"
expect_exit 3 no-folder/my.run 'append 1'
expect_text err "can't save"

# Only the built program really sets the allowance aside, as it does for `snapshots`.
expect_exit 2 runs/new.run --memory 1T 'append 5 R' snapshots
expect_text err 1G
[ ! -s out ]
[ ! -e runs/new.run ]
expect_exit 0 runs/new.run --memory 1G 'append 5 R' snapshots
expect_text out 'of 1,073,741,824 bytes'

# The largest count works, and a longer run can still be opened, edited and undone.
printf 'runedit 1\nbranch main\n25000000 R\ncurrent main\n' > runs/big.run
expect_exit 0 runs/big.run 'append 10000000' 'insert 1 10000000 RB' 'delete 1..30000000' branches \
  undo branches
[ "$(cat out)" = "$(printf '> main, 15,000,000 frames\n> main, 45,000,000 frames')" ]
