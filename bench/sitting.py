#!/usr/bin/env python3
"""Writes an hour's run, and a long sitting's edits to it: sitting.py RUN SCRIPT [SEED]

Time it with `runedit COPY --script SCRIPT`, on a new copy of RUN each time, since that's saved.
The branches share no start, so every switch has to replay a whole run.
"""
import random
import sys

FRAMES = 216_000
BUTTONS = ["RB", "RB", "RAB", "RAB", "R", "RA", "L", "LB", "A", "-"]
rng = random.Random(int(sys.argv[3]) if len(sys.argv) > 3 else 1)
names = ["main"] + [f"try-{number}" for number in range(1, 8)]

with open(sys.argv[1], "w") as file:
    file.write("runedit 1\n")
    for name in names:
        file.write(f"branch {name}\n")
        left, held = FRAMES, None
        while left > 0:
            count = min(rng.randint(1, 25), left)
            held = rng.choice([other for other in BUTTONS if other != held])
            file.write(f"{count} {held}\n")
            left -= count
    file.write("current main\n")

# For each branch, its length after each edit that could still be undone.
lengths = {name: [FRAMES] for name in names}
current, spot, script = "main", FRAMES // 2, ["lag"]
for number in range(1, 10_001):
    history = lengths[current]
    count, held = rng.randint(1, 5), rng.choice(BUTTONS[:-1])
    at = min(max(spot + rng.randint(-100, 100), 1), history[-1] - count)
    command, growth = rng.choice([
        (f"press {at}..{at + count - 1} {rng.choice('LRAB')}", 0),
        (f"set {at}..{at + count - 1} {held}", 0),
        (f"insert {at} {count} {held}", count),
        (f"delete {at}..{at + count - 1}", -count),
    ])
    history.append(history[-1] + growth)
    shown = min(at + rng.randint(60, 600), history[-1])
    script += [command, f"show {shown}", f"list {max(at - 10, 1)}..{min(at + 9, history[-1])}"]
    if number % 3 == 0:
        script.append("undo")
        history.pop()
    if number % 10 == 0:
        script += [f"show {max(min(shown, history[-1]) - back, 0)}" for back in range(1, 31)]
    if number % 200 == 0:
        current = rng.choice([name for name in names if name != current])
        script += [f"switch {current}", "show end"]
    if number % 100 == 0:
        spot = rng.randint(1, lengths[current][-1])
        script.append(f"goto {spot}")

with open(sys.argv[2], "w") as file:
    file.write("\n".join(script) + "\n")
