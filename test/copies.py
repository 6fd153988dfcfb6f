#!/usr/bin/env python3
"""A set is refused just if two shots agree in every sample, on one to four cores or through a pipe."""
import itertools
import os
import random
import subprocess
from pathlib import Path

from pnm import NAMES, SHIFTS, command, header, read

WIDTH, HEIGHT = 1259, 1251  # This is just large enough to be shared among four cores.
ROW_SIZE = 2 * WIDTH
OUTPUTS = ["photo.ppm", "map.pgm"]

rng = random.Random(1)
noise = [rng.randbytes(ROW_SIZE * HEIGHT) for _ in SHIFTS]


def expect_everywhere(shots, refusal, case):
    for name, shot in zip(NAMES, shots):
        Path(name).write_bytes(header("P5", WIDTH, HEIGHT, 65535) + shot)

    from_files = command("--threshold", "81")
    from_a_pipe = ["/dev/stdin" if word == NAMES[3] else word for word in from_files]
    ways = [(from_files, cores, b"") for cores in "1234"] + [(from_a_pipe, "4", read(NAMES[3]))]
    for words, cores, piped in ways:
        for name in OUTPUTS:
            Path(name).write_bytes(b"old")

        run = subprocess.run(words, input=piped, capture_output=True, env={**os.environ, "STET_CORES": cores})
        expected = (1, f"sensor-shift: {refusal}\n") if refusal else (0, "")
        assert (run.returncode, run.stderr.decode()) == expected, (case, cores, run.stderr)
        assert all((read(name) == b"old") == bool(refusal) for name in OUTPUTS), case
        assert sorted(os.listdir()) == sorted(NAMES + OUTPUTS), case


def changed(shot, at):
    return shot[:at] + bytes([shot[at] ^ 1]) + shot[at + 1 :]


for first, second in itertools.combinations(range(4), 2):
    shots = list(noise)
    shots[second] = shots[first]
    refusal = "shot {},{} and shot {},{} have the same samples".format(*SHIFTS[first], *SHIFTS[second])
    expect_everywhere(shots, refusal, "a copy")

# One bit differs, at each end of the first and last rows of every band.
lines = {y for cores in range(1, 5) for y in range(0, HEIGHT, -(-HEIGHT // cores))} | {HEIGHT}
for y in sorted({y for line in lines for y in (line - 1, line) if 0 <= y < HEIGHT}):
    for at in [y * ROW_SIZE, (y + 1) * ROW_SIZE - 1]:
        first, second = rng.sample(range(4), 2)
        shots = list(noise)
        shots[second] = changed(shots[first], at)
        expect_everywhere(shots, None, f"shots {first} and {second} differ in byte {at}")

# Every band sees some twins, but no two shots are alike in all of them.
a, b = noise[:2]
expect_everywhere([a, changed(a, 0), b, changed(b, len(b) - 1)], None, "twins in part")

a_and_d = "shot 0,0 and shot 1,1 have the same samples"
expect_everywhere([a, b, b, a], a_and_d, "two copies")
expect_everywhere([a, a, b + b"!", b], f'"{NAMES[2]}": it has more data after its last row', "a long shot")
