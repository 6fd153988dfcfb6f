#!/usr/bin/env python3
"""A shot with no name of its own, such as a pipe or a deleted file on standard input, is read too."""
import os
import subprocess
import tempfile

from pnm import NAMES, TINY, header, read, write_shots
from program import command, with_last_shot_on_stdin

LAST_SHOT = header("P5", 2, 2, 255) + TINY[3]
WORDS = with_last_shot_on_stdin(command())

write_shots(TINY[:3], 2, 2, 255)
with tempfile.TemporaryFile(dir=".") as deleted:
    deleted.write(LAST_SHOT)
    deleted.seek(0)
    for source in [{"input": LAST_SHOT}, {"stdin": deleted}]:
        subprocess.run(WORDS, check=True, **source)
        assert read("photo.ppm") == b"P6\n2 2\n255\nacdabdacdmid"
        os.remove("photo.ppm")
        os.remove("map.pgm")

# A fault in such a shot is reported ahead of a copy among the others, and leaves no new file.
write_shots([TINY[0], TINY[0], TINY[2]], 2, 2, 255)
run = subprocess.run(WORDS, input=LAST_SHOT + b"q", capture_output=True)
assert (run.returncode, run.stdout) == (1, b"") and b"it has more data after its last row" in run.stderr, run
assert sorted(os.listdir()) == sorted(NAMES[:3])
