#!/usr/bin/env python3
"""Compares the built program with a plain version, at widths around every vector and block size.

The other tests run vector loops a lane at a time, so only a script tries the real instructions.
"""
import itertools
import random

from plain import Plain, option_for
from pnm import SHIFTS, header, pack, read, write_shots
from program import combine

HEIGHT = 5

rng = random.Random(1)
widths = [2, 3, *(size + extra for size in (8, 16, 32, 64, 128, 256, 512, 1024) for extra in range(-1, 4))]
patterns = ["rggb", "grbg", "gbrg", "bggr"]
for is_curve, width, max_value, pattern in itertools.product([False, True], widths, [255, 65535], patterns):
    # On uniform noise, these put nearly all, about half and hardly any pixels near movement.
    threshold = int(max_value * rng.choice([0.3, 0.75, 0.97]))
    if is_curve:
        levels = sorted(rng.sample(range(max_value // 4), 3))
        threshold = list(zip(levels, [threshold * 3 // 4, threshold * 7 // 8, threshold]))

    shots = [[rng.randint(0, max_value) for _ in range(width * HEIGHT)] for _ in SHIFTS]
    write_shots(shots, width, HEIGHT, max_value)

    printed = combine("--pattern", pattern, "--threshold", option_for(threshold))
    plain = Plain(shots, width, HEIGHT, pattern, threshold)
    colors, grays = zip(*(plain.pixel(x, y) for y in range(HEIGHT) for x in range(width)))
    photo = list(itertools.chain(*colors))
    case = f"width {width}, maximum {max_value}, {pattern}, threshold {threshold}"
    assert read("map.pgm") == header("P5", width, HEIGHT, 255) + bytes(grays), case
    assert read("photo.ppm") == header("P6", width, HEIGHT, max_value) + pack(photo, max_value), case
    assert f": {grays.count(255):,} pixel" in printed, case
