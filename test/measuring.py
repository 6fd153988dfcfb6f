#!/usr/bin/env python3
"""Measuring gives the plain version's curve or refusal on one to four cores or through a pipe, and changes no file."""
import itertools
import random

from plain import Plain, option_for
from pnm import NAMES, SHIFTS, write_shots
from program import combine, expect_everywhere, measuring, refusal

rng = random.Random(1)


def not_still(max_value):
    return refusal(3, f"the set is not still enough to measure: its noise is over half of its maximum of {max_value}")


def expect_the_plain_answer(shots, width, height, max_value, pattern, core_counts):
    black, flicker = rng.randrange(max_value // 16), rng.randint(0, 100)
    plain = Plain(shots, width, height, pattern, threshold=0)
    curve = option_for(plain.measured(black, flicker))
    write_shots(shots, width, height, max_value)
    options = ["--pattern", pattern, "--black", str(black), "--flicker", str(flicker)]
    expected = not_still(max_value) if plain.noise(black) > max_value / 2 else (0, curve + "\n", "")
    expect_everywhere(measuring(*options), expected, core_counts=core_counts)
    assert ", threshold curve: " in combine("--pattern", pattern, "--threshold", curve)


# Widths around every vector and block size. With so few points, nearly every one shapes the curve.
widths = [2, 3, *(size + extra for size in (16, 32, 64) for extra in range(-1, 3))]
for width, bits, pattern in itertools.product(widths, [8, 16], ["rggb", "grbg", "gbrg", "bggr"]):
    shots = [[rng.getrandbits(rng.randint(4, bits)) for _ in range(width * 3)] for _ in SHIFTS]
    expect_the_plain_answer(shots, width, 3, 2**bits - 1, pattern, "1")

    # That's mostly too noisy to measure, so also try a still scene.
    scene = [[rng.getrandbits(rng.randint(4, bits)) for _ in range(width + 1)] for _ in range(4)]
    shots = [[scene[y + dy][x + dx] ^ rng.getrandbits(bits - 5) for y in range(3) for x in range(width)] for dx, dy in SHIFTS]
    expect_the_plain_answer(shots, width, 3, 2**bits - 1, pattern, "1")

# Only the darker of its two groups is noisy.
write_shots([b"aaaaad", b"bbb(bb", b"c7cccc", b"deddd!"], 3, 2, 255)
expect_everywhere(measuring(), not_still(255), core_counts="1")

# This is just large enough for four cores. It gets brighter downwards, so each band has other groups.
WIDTH, HEIGHT = 1259, 1251
lights = [int(2 ** (13 * y / HEIGHT)) for y in range(HEIGHT + 1)]
shots = [
    [light + (noise * light >> 11) + (noise & 3) for light in lights[dy : HEIGHT + dy] for noise in rng.randbytes(WIDTH)]
    for _, dy in SHIFTS
]
expect_the_plain_answer(shots, WIDTH, HEIGHT, 16383, "grbg", "1234")

# The last band alone is noisy. Each side of the line is the same however it's read.
calm = [[1000 + number + (y > 0.8 * HEIGHT) * (1100 + 200 * dy) for y in range(HEIGHT) for _ in range(WIDTH)] for number, (_, dy) in enumerate(SHIFTS)]
curve = Plain(calm, WIDTH, HEIGHT, "rggb", threshold=0).measured(black=0, flicker=0)
line = 2 * curve[-1][1]
for max_value, expected in [(line, (0, option_for(curve) + "\n", "")), (line - 1, not_still(line - 1))]:
    write_shots(calm, WIDTH, HEIGHT, max_value)
    expect_everywhere(measuring(), expected)

shots[3] = shots[1]
write_shots(shots, WIDTH, HEIGHT, 16383)
expect_everywhere(measuring(), refusal(1, "shot 1,0 and shot 1,1 have the same samples"))

# The first band meets its fault long after the last band has failed.
shots[2][WIDTH * (HEIGHT // 4 - 2)] = 20_000
shots[0][WIDTH * (3 * HEIGHT // 4 + 3)] = 30_000
write_shots(shots, WIDTH, HEIGHT, 16383)
expect_everywhere(measuring(), refusal(1, f'"{NAMES[2]}": it has a sample of 20000, above its maximum of 16383'))
