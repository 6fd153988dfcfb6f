#!/usr/bin/env python3
"""A shot that's overwritten during a run is refused. Another shot's pipe holds the run halfway."""
import os
import subprocess
from pathlib import Path

from pnm import header

HEADER = header("P5", 1024, 4096, 255)
HALF = 1024 * 2048  # This is far more than a pipe holds, so writing it waits for the program.
ARGUMENTS = "--shot 0,0 a --shot 1,0 b --shot 0,1 c --shot 1,1 /dev/stdin -o photo -m map".split()

# The second set also has a copy, which is reported only if nothing else is wrong.
for samples in ["abc", "aba"]:
    for name, sample in zip("abc", samples):
        Path(name).write_bytes(HEADER + sample.encode() * 2 * HALF)
        os.utime(name, (0, 0))  # Even a disk with a coarse clock then shows the change.

    run = subprocess.Popen([os.environ["PROGRAM"], *ARGUMENTS], stdin=subprocess.PIPE, stderr=subprocess.PIPE)
    run.stdin.write(HEADER + b"x" * HALF)
    run.stdin.flush()
    Path("b").write_bytes(HEADER + b"y" * 2 * HALF)
    _, message = run.communicate(b"x" * HALF)

    assert run.returncode == 1, "a photo was made from two versions of a shot"
    assert message.startswith(b'sensor-shift: "b": ') and b"changed" in message, message
    assert not Path("photo").exists() and not Path("map").exists()
