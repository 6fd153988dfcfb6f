#!/usr/bin/env python3
"""A set is refused just if two shots agree in every sample, on one to four cores or through a pipe."""
import itertools
import random

from pnm import NAMES, SHIFTS, write_shots
from program import combine, command, expect_everywhere, refusal, take_outputs, write_old_outputs

WIDTH, HEIGHT = 1259, 1251  # This is just large enough to be shared among four cores.
ROW_SIZE = 2 * WIDTH
THRESHOLD = ["--threshold", "81"]

rng = random.Random(1)
noise = [rng.randbytes(ROW_SIZE * HEIGHT) for _ in SHIFTS]


def expect_refused(shots, message):
    write_shots(shots, WIDTH, HEIGHT, 65535)
    write_old_outputs()
    expect_everywhere(command(*THRESHOLD), refusal(1, message))


def expect_accepted(shots):
    write_shots(shots, WIDTH, HEIGHT, 65535)
    take_outputs()
    summary, saved = combine(*THRESHOLD), take_outputs()
    assert len(saved) == 2
    write_old_outputs()
    expect_everywhere(command(*THRESHOLD), (0, summary, ""), saved)


def changed(shot, at):
    return shot[:at] + bytes([shot[at] ^ 1]) + shot[at + 1 :]


for first, second in itertools.combinations(range(4), 2):
    shots = list(noise)
    shots[second] = shots[first]
    expect_refused(shots, "shot {},{} and shot {},{} have the same samples".format(*SHIFTS[first], *SHIFTS[second]))

# One bit differs, at each end of the first and last rows of every band.
lines = {y for cores in range(1, 5) for y in range(0, HEIGHT, -(-HEIGHT // cores))} | {HEIGHT}
for y in sorted({y for line in lines for y in (line - 1, line) if 0 <= y < HEIGHT}):
    for at in [y * ROW_SIZE, (y + 1) * ROW_SIZE - 1]:
        first, second = rng.sample(range(4), 2)
        shots = list(noise)
        shots[second] = changed(shots[first], at)
        print(f"shots {first} and {second} differ in byte {at}")
        expect_accepted(shots)

# Every band sees some twins, but no two shots are alike in all of them.
a, b = noise[:2]
expect_accepted([a, changed(a, 0), b, changed(b, len(b) - 1)])

# Of two copies the first shot's is named, and a long shot comes ahead of a copy.
expect_refused([a, b, b, a], "shot 0,0 and shot 1,1 have the same samples")
expect_refused([a, a, b + b"!", b], f'"{NAMES[2]}": it has more data after its last row')
