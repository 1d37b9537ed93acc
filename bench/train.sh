#!/bin/sh
# The work that src/main.counts was taken from. After changing the busiest code, take it again with
#
#     stet build --profile -- sh bench/train.sh
set -eu
python3 bench/sitting.py tmp/hour.run tmp/script 2
tmp/main tmp/hour.run --script tmp/script > /dev/null

# The later levels, and the snapshots that the full-screen editor takes.
cp examples/win.run tmp/win.run
for frame in 1500 1200 900 700 560; do
  tmp/main tmp/win.run --memory 16K "delete $frame..end" 'append 9000 RB' 'show end' snapshots > /dev/null
done
