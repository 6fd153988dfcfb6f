#!/usr/bin/env python3
"""Two runs at once with the same outputs leave the photo and the map of just one of them."""
import random
from concurrent.futures import ThreadPoolExecutor
from pathlib import Path

from pnm import NAMES, combine, header, read

THRESHOLDS = ["180", "230"]

rng = random.Random(1)
for name in NAMES:
    Path(name).write_bytes(header("P5", 400, 300, 255) + rng.randbytes(400 * 300))

pairs = []
for threshold in THRESHOLDS:
    combine("--threshold", threshold)
    pairs.append((read("photo.ppm"), read("map.pgm")))

with ThreadPoolExecutor() as pool:
    for _ in range(50):
        list(pool.map(lambda threshold: combine("--threshold", threshold), THRESHOLDS))
        assert (read("photo.ppm"), read("map.pgm")) in pairs, "the map is another photo's"
