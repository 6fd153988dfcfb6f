#!/usr/bin/env python3
"""Compares the built program with a plain version, at widths around every vector and block size.

The other tests run vector loops a lane at a time, so only a script tries the real instructions.
"""
import itertools
import random

from pnm import NAMES, SHIFTS, channel_at, combine, header, pack, read

HEIGHT = 5


def square_around(x, y):
    return itertools.product(range(x - 1, x + 2), range(y - 1, y + 2))


def mirror(at, size):
    return 1 if at < 0 else size - 2 if at == size else at


def plain_combine(shots, width, pattern, threshold):
    def readings(x, y, channel):
        return [
            shot[y - dy][x - dx]
            for shot, (dx, dy) in zip(shots, SHIFTS)
            if channel_at(pattern, x - dx, y - dy) == channel
        ]

    def nearest(x, y, channel):
        points = [(x, y)] if channel_at(pattern, x, y) == channel else square_around(x, y)
        return [
            shots[0][mirror(row, HEIGHT)][mirror(column, width)]
            for column, row in points
            if channel_at(pattern, column, row) == channel
        ]

    near_movement = set()
    for x, y in itertools.product(range(1, width), range(1, HEIGHT)):
        first, second = readings(x, y, 1)
        if abs(first - second) > threshold:
            near_movement.update(square_around(x, y))

    photo, grays = [], []
    for y, x in itertools.product(range(HEIGHT), range(width)):
        gray = 128 if x == 0 or y == 0 else 255 if (x, y) in near_movement else 0
        grays.append(gray)
        for channel in range(3):
            values = nearest(x, y, channel) if gray else readings(x, y, channel)
            photo.append((2 * sum(values) + len(values)) // (2 * len(values)))
    return photo, grays


rng = random.Random(1)
widths = [2, 3, *(size + extra for size in (8, 16, 32, 64, 128, 256, 512, 1024) for extra in range(-1, 4))]
for width, max_value, pattern in itertools.product(widths, [255, 65535], ["rggb", "grbg", "gbrg", "bggr"]):
    # On uniform noise, these put nearly all, about half and hardly any pixels near movement.
    threshold = int(max_value * rng.choice([0.3, 0.75, 0.97]))
    shots = [[[rng.randint(0, max_value) for _ in range(width)] for _ in range(HEIGHT)] for _ in SHIFTS]
    for name, shot in zip(NAMES, shots):
        with open(name, "wb") as file:
            file.write(header("P5", width, HEIGHT, max_value) + pack(sum(shot, []), max_value))

    printed = combine("--pattern", pattern, "--threshold", str(threshold))
    photo, grays = plain_combine(shots, width, pattern, threshold)
    case = f"width {width}, maximum {max_value}, {pattern}, threshold {threshold}"
    assert read("map.pgm") == header("P5", width, HEIGHT, 255) + bytes(grays), case
    assert read("photo.ppm") == header("P6", width, HEIGHT, max_value) + pack(photo, max_value), case
    assert f": {grays.count(255):,} pixel" in printed, case
