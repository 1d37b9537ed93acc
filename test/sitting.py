#!/usr/bin/env python3
"""Runs a long sitting's edits through the built program, $PROGRAM, on one core and on several."""
import hashlib
import os
import pathlib
import shutil
import subprocess
import sys

generator = pathlib.Path(__file__).resolve().parent.parent / "bench" / "sitting.py"
subprocess.run([sys.executable, generator, "hour.run", "script"], check=True)

# These come from the version that ran every instruction of every frame, on one core.
PRINTED = "1b317f60b7a9c88fb9c69a6413575162"
SAVED = "38fd1d05a047fa938ac8a3eae34024e7"

for memory, cores in [("1M", 4), ("64K", 4), ("64K", 1), ("9K", 4), ("1M", 12)]:
    shutil.copy("hour.run", "edited.run")
    arguments = [os.environ["PROGRAM"], "edited.run", "--memory", memory, "--script", "script"]
    environment = {**os.environ, "STET_CORES": str(cores)}
    printed = subprocess.run(arguments, env=environment, stdout=subprocess.PIPE, check=True).stdout
    assert hashlib.md5(printed).hexdigest() == PRINTED, (memory, cores)
    assert hashlib.md5(pathlib.Path("edited.run").read_bytes()).hexdigest() == SAVED, (memory, cores)
