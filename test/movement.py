#!/usr/bin/env python3
"""One pixel over --max-moved refuses a set, on one to four cores or through a pipe."""
import os
import subprocess
from pathlib import Path

from pnm import NAMES, combine, command, header, read

WIDTH, HEIGHT = 1301, 1251  # This is just large enough to be shared among four cores.
OUTPUTS = ["photo.ppm", "map.pgm"]
NOT_SAVED = " (its map wasn't saved, as that would replace an earlier one)"


def expect_everywhere(options, expected, before, after):
    """`before` and `after` have the contents of all the files but the shots."""
    from_files = command(*options)
    from_a_pipe = ["/dev/stdin" if word == NAMES[3] else word for word in from_files]
    ways = [(from_files, cores, b"") for cores in "1234"] + [(from_a_pipe, "4", read(NAMES[3]))]
    for words, cores, piped in ways:
        for name in OUTPUTS:
            Path(name).unlink(missing_ok=True)
        for name, contents in before.items():
            Path(name).write_bytes(contents)

        run = subprocess.run(words, input=piped, capture_output=True, env={**os.environ, "STET_CORES": cores})
        assert (run.returncode, run.stdout.decode(), run.stderr.decode()) == expected, (cores, run)
        assert {name: read(name) for name in os.listdir() if name not in NAMES} == after, (cores, words)


def expect_accepted(threshold, limit, count):
    summary = combine(*threshold)
    assert f": {count} pixels" in summary, summary
    usual = {name: read(name) for name in OUTPUTS}
    expect_everywhere([*threshold, "--max-moved", limit], (0, summary, ""), {}, usual)


def expect_refused(threshold, limit, counts):
    combine(*threshold)
    options, message = [*threshold, "--max-moved", limit], f"sensor-shift: too much moved: {counts}"
    expect_everywhere(options, (3, "", f"{message}\n"), {}, {"map.pgm": read("map.pgm")})
    earlier = {name: b"old" for name in OUTPUTS}
    expect_everywhere(options, (3, "", f"{message}{NOT_SAVED}\n"), earlier, earlier)


def write_shots(moved):
    """Each shot is flat, but shots 0,0 and 1,0 are bright at the points that moved. One of them has a green there."""
    shots = [bytearray([level]) * (WIDTH * HEIGHT) for level in range(4)]
    for x, y in moved:
        shots[0][y * WIDTH + x] = shots[1][y * WIDTH + x - 1] = 255
    for name, shot in zip(NAMES, shots):
        Path(name).write_bytes(header("P5", WIDTH, HEIGHT, 255) + shot)


# A stripe through every band. With its neighbors it's 13 of the 1,300 covered columns, which is 1%.
stripe = {(x, y) for x in range(100, 111) for y in range(1, HEIGHT)}

# A bump adds three pixels, and a notch takes two away.
one_more = (stripe | {(111, 9)}) - {(100, y) for y in range(1000, 1004)}

for threshold in [[], ["--threshold", "50"], ["--threshold", "0:4,100:20"]]:
    write_shots(stripe)
    expect_accepted(threshold, "1", "16,250")
    write_shots(one_more)
    expect_refused(threshold, "1", "16,251 of 1,625,000")

for name, samples in zip(NAMES, ["FeHgfqhsJiLkjuln", "GfIhgritKjMlkvdo", "HgJihsjuLkNplnep", "IhKjitkvMlFedofq"]):
    Path(name).write_text(f"P5 4 4 255 {samples}")
expect_refused(["--threshold", "90:4,130:12"], "44", "4 of 9")
