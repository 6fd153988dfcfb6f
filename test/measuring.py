#!/usr/bin/env python3
"""Measuring gives the plain version's curve on one to four cores or through a pipe, and changes no file."""
import itertools
import os
import random
import subprocess
from pathlib import Path

from plain import Plain, option_for
from pnm import NAMES, SHIFTS, combine, header, measuring, pack, read

rng = random.Random(1)


def save(shots, width, height, max_value):
    for name, shot in zip(NAMES, shots):
        Path(name).write_bytes(header("P5", width, height, max_value) + pack(shot, max_value))


def files():
    return {name: (read(name), os.stat(name).st_mtime_ns) for name in os.listdir()}


def expect_everywhere(options, expected, core_counts):
    before = files()
    from_files = measuring(*options)
    from_a_pipe = ["/dev/stdin" if word == NAMES[3] else word for word in from_files]
    for words, cores, piped in [(from_files, cores, b"") for cores in core_counts] + [(from_a_pipe, "4", read(NAMES[3]))]:
        run = subprocess.run(words, input=piped, capture_output=True, env={**os.environ, "STET_CORES": cores})
        assert (run.returncode, run.stdout.decode(), run.stderr.decode()) == expected, (cores, run, expected)

    assert files() == before


def expect_the_plain_curve(shots, width, height, max_value, pattern, core_counts):
    black, flicker = rng.randrange(max_value // 16), rng.randint(0, 100)
    curve = option_for(Plain(shots, width, height, pattern, threshold=0).measured(black, flicker))
    save(shots, width, height, max_value)
    options = ["--pattern", pattern, "--black", str(black), "--flicker", str(flicker)]
    expect_everywhere(options, (0, curve + "\n", ""), core_counts)
    assert ", threshold curve: " in combine("--pattern", pattern, "--threshold", curve)


# Widths around every vector and block size. With so few points, nearly every one shapes the curve.
widths = [2, 3, *(size + extra for size in (16, 32, 64) for extra in range(-1, 3))]
for width, bits, pattern in itertools.product(widths, [8, 16], ["rggb", "grbg", "gbrg", "bggr"]):
    shots = [[rng.getrandbits(rng.randint(4, bits)) for _ in range(width * 3)] for _ in SHIFTS]
    expect_the_plain_curve(shots, width, 3, 2**bits - 1, pattern, "1")

# This is just large enough for four cores. It gets brighter downwards, so each band has other groups.
WIDTH, HEIGHT = 1259, 1251
lights = [int(2 ** (13 * y / HEIGHT)) for y in range(HEIGHT + 1)]
shots = [
    [light + (noise * light >> 11) + (noise & 3) for light in lights[dy : HEIGHT + dy] for noise in rng.randbytes(WIDTH)]
    for _, dy in SHIFTS
]
expect_the_plain_curve(shots, WIDTH, HEIGHT, 16383, "grbg", "1234")

shots[3] = shots[1]
save(shots, WIDTH, HEIGHT, 16383)
expect_everywhere([], (1, "", "sensor-shift: shot 1,0 and shot 1,1 have the same samples\n"), "1234")

# The first band meets its fault long after the last band has failed.
shots[2][WIDTH * (HEIGHT // 4 - 2)] = 20_000
shots[0][WIDTH * (3 * HEIGHT // 4 + 3)] = 30_000
save(shots, WIDTH, HEIGHT, 16383)
refusal = f'sensor-shift: "{NAMES[2]}": it has a sample of 20000, above its maximum of 16383\n'
expect_everywhere([], (1, "", refusal), "1234")
