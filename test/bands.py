#!/usr/bin/env python3
"""Runs the built program in one to four bands, on noise of many shapes and depths.

Any number of bands has to give the same files. Those are compared with the plain version in the
rows around each line between bands, and at random pixels.
"""
import array
import itertools
import os
import random

from plain import Plain
from pnm import SHIFTS, header, pack, read, write_shots
from program import combine

# Each has just over 3 << 19 pixels, the least that's shared among four cores.
SETS = [
    (1259, 1251, 255, "rggb"),
    (1280, 1230, 4095, "grbg"),
    (33, 47_669, 65535, "gbrg"),
    (2, 786_437, 255, "bggr"),  # A batch of a shot, or a chunk of an output, has thousands of rows.
    (393_217, 4, 65535, "bggr"),  # A band is one row, which is many chunks long.
    (224_700, 7, 127, "gbrg"),
]
CORES = [1, 2, 3, 4]

rng = random.Random(1)


def points_to_check(width, height):
    lines = {y for cores in CORES for y in range(0, height, -(-height // cores))} | {height}
    rows = {y for line in lines for y in range(line - 3, line + 3) if 0 <= y < height}
    columns = {*range(width)[:40], *range(width)[-40:]}
    anywhere = [(rng.randrange(width), rng.randrange(height)) for _ in range(2000)]
    return [*itertools.product(columns, rows), *anywhere]


for width, height, max_value, pattern in SETS:
    case = f"{width}x{height}, maximum {max_value}, {pattern}"
    threshold = max_value * 3 // 4  # This puts about half of the pixels near movement.
    shots = [[sample & max_value for sample in array.array("H", rng.randbytes(2 * width * height))] for _ in SHIFTS]
    write_shots(shots, width, height, max_value)

    results = set()
    for cores in CORES:
        os.environ["STET_CORES"] = str(cores)
        printed = combine("--pattern", pattern, "--threshold", str(threshold))
        results.add((printed, read("photo.ppm"), read("map.pgm")))
        assert len(results) == 1, f"{case}, {cores} cores"

    printed, photo, grays = results.pop()
    pixel_size = len(pack([0, 0, 0], max_value))
    photo_header, photo = photo[: -width * height * pixel_size], photo[-width * height * pixel_size :]
    map_header, grays = grays[: -width * height], grays[-width * height :]
    assert photo_header == header("P6", width, height, max_value), case
    assert map_header == header("P5", width, height, 255), case
    assert f": {grays.count(255):,} pixels" in printed, case

    plain = Plain(shots, width, height, pattern, threshold)
    for x, y in points_to_check(width, height):
        color, gray = plain.pixel(x, y)
        at = y * width + x
        assert grays[at] == gray, f"{case}, at {x},{y}"
        assert photo[at * pixel_size : (at + 1) * pixel_size] == pack(color, max_value), f"{case}, at {x},{y}"
