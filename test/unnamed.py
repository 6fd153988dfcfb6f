#!/usr/bin/env python3
"""A shot with no name of its own, such as a pipe or a deleted file on standard input, is read too."""
import os
import subprocess
import tempfile

from pnm import read

for name, samples in [("a", b"abcd"), ("b", b"efgh"), ("c", b"ijkl")]:
    with open(name, "wb") as file:
        file.write(b"P5 2 2 255 " + samples)

LAST_SHOT = b"P5 2 2 255 mnop"
ARGUMENTS = "--shot 0,0 a --shot 1,0 b --shot 0,1 c --shot 1,1 /dev/stdin -o photo -m map".split()

with tempfile.TemporaryFile(dir=".") as deleted:
    deleted.write(LAST_SHOT)
    deleted.seek(0)
    for source in [{"input": LAST_SHOT}, {"stdin": deleted}]:
        subprocess.run([os.environ["PROGRAM"], *ARGUMENTS], check=True, **source)
        assert read("photo") == b"P6\n2 2\n255\nacdabdacdmid"
        os.remove("photo")

# A fault in such a shot is reported ahead of a copy among the others, and leaves no new file.
os.remove("map")
with open("b", "wb") as file:
    file.write(read("a"))

run = subprocess.run([os.environ["PROGRAM"], *ARGUMENTS], input=LAST_SHOT + b"q", capture_output=True)
assert (run.returncode, run.stdout) == (1, b"") and b"it has more data after its last row" in run.stderr, run
assert sorted(os.listdir()) == ["a", "b", "c"]
