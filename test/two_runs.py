#!/usr/bin/env python3
"""Two runs at once with the same outputs leave the photo and the map of just one that succeeded."""
import random
import subprocess
from concurrent.futures import ThreadPoolExecutor

from pnm import SHIFTS, read, write_shots
from program import combine, command

THRESHOLDS = ["180", "230"]

rng = random.Random(1)
write_shots([rng.randbytes(400 * 300) for _ in SHIFTS], 400, 300, 255)

pairs = {}
for threshold in THRESHOLDS:
    combine("--threshold", threshold)
    pairs[threshold] = read("photo.ppm"), read("map.pgm")


def pair_unless_busy(threshold):
    run = subprocess.run(command("--threshold", threshold), capture_output=True, text=True)
    if run.returncode == 1 and run.stderr.endswith(": it's busy\n"):
        return None
    assert (run.returncode, run.stderr) == (0, ""), run
    return pairs[threshold]


with ThreadPoolExecutor() as pool:
    for _ in range(50):
        saved = list(pool.map(pair_unless_busy, THRESHOLDS))
        assert (read("photo.ppm"), read("map.pgm")) in saved, "the map is another photo's"
