#!/usr/bin/env python3
"""Edits a run of a million frames, over four hours of play, with the built program, $PROGRAM."""
import os
import random
import re
import subprocess

FRAMES = 1_000_000
rng = random.Random(1)


def write_run(path, inputs):
    with open(path, "w") as file:
        file.write("runedit 1\nbranch main\n")
        file.writelines(f"1 {held}\n" for held in inputs)
        file.write("current main\n")


def run(path, memory, commands):
    arguments = [os.environ["PROGRAM"], path, "--memory", memory, "--script", "-"]
    script = "\n".join(commands)
    return subprocess.run(arguments, input=script, text=True, stdout=subprocess.PIPE, check=True).stdout


def frames_played(output):
    return [int(n.replace(",", "")) for n in re.findall(r"([\d,]+) frames played", output)]


inputs = []
while len(inputs) < FRAMES:
    inputs += [rng.choice(["RB", "RB", "RAB", "RAB", "RA", "L", "-"])] * rng.randint(1, 25)
del inputs[FRAMES:]
write_run("long.run", inputs)

# Speed is counted in frames replayed, so that it doesn't depend on the machine.
jumps = [f"goto {rng.randint(0, FRAMES)}" for _ in range(300)]
steps = [f"goto {frame}" for frame in range(500_000, 480_000, -1)]
stages = ["goto end", "snapshots", *jumps, "snapshots", *steps, "snapshots"]
first, after_jumps, after_steps = frames_played(run("long.run", "1M", stages))
assert first == FRAMES
assert after_jumps - first < 1000 * len(jumps), after_jumps
assert after_steps - after_jumps < 2 * len(steps), after_steps

# After edits and thinning, frames match those of a fresh run that has no snapshots at all.
edits = ["goto end"]
for _ in range(40):
    at = rng.randint(FRAMES - 60_000, FRAMES - 100)
    kind = rng.choice(["set", "insert", "delete"])
    edits.append({"set": f"set {at} LA", "insert": f"insert {at} 1 LA", "delete": f"delete {at}"}[kind])
    inputs[at - 1:at - 1 + (kind != "insert")] = [] if kind == "delete" else ["LA"]
    edits += [f"goto {rng.randint(0, FRAMES - 100)}", "goto end"]
shows = [f"show {frame}" for frame in ["end", 970_000, 123_456]]
write_run("expected.run", inputs)
expected = run("expected.run", "0", shows)
assert run("long.run", "64K", edits + shows) == expected
assert run("long.run", "1M", shows) == expected

# A list of each frame in turn prints what one list of them all does, and replays little even with
# no snapshots.
whole = run("long.run", "1M", ["list 1..end"]).split()
lists = [f"list {frame}" for frame in range(1, len(inputs) + 1)]
for memory in ["64K", "1M"]:
    assert run("long.run", memory, lists).split() == whole
[played] = frames_played(run("long.run", "0", lists + ["snapshots"]))
assert played <= 2 * len(inputs), played
