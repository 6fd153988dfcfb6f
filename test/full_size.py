#!/usr/bin/env python3
"""Combines four 151-megapixel shots that arrive through pipes, and checks every still pixel.

The same shots in files, which are shared among the cores, have to give the same photo and map, and
so does a curve that's measured from them. With no movement allowed, they give just that map.
"""
import hashlib
import os
import random
import subprocess
import threading
import time

from plain import measured_curve, option_for
from pnm import NAMES, SHIFTS, channel_at, header, pack
from program import combine, command, measuring

WIDTH, HEIGHT, MAX_VALUE = 14204, 10652, 16383
PERIOD = 14  # The scene repeats after this many rows, so that it's quick to make.
MOVED_ROW = HEIGHT // 2  # Shot 1,1 sees something bright across this row, where two bands meet.

rng = random.Random(1)
scene = [[[rng.randrange(8000) for _ in range(3)] for _ in range(WIDTH + 1)] for _ in range(PERIOD)]


def send_shot(name, dx, dy):
    rows = [
        pack([scene[(y + dy) % PERIOD][x + dx][channel_at("rggb", x, y)] for x in range(WIDTH)], MAX_VALUE)
        for y in range(PERIOD)
    ]
    with open(name, "wb") as pipe:
        pipe.write(header("P5", WIDTH, HEIGHT, MAX_VALUE))
        for y in range(HEIGHT):
            has_moved = (dx, dy) == (1, 1) and y + dy == MOVED_ROW
            pipe.write(pack([MAX_VALUE] * WIDTH, MAX_VALUE) if has_moved else rows[y % PERIOD])


def fill_pipes():
    for name, shift in zip(NAMES, SHIFTS):
        threading.Thread(target=send_shot, args=(name, *shift), daemon=True).start()


def measure():
    return subprocess.run(measuring("--black", "512", "--flicker", "4"), check=True, stdout=subprocess.PIPE, text=True).stdout


for name in NAMES:
    os.mkfifo(name)

# The row that moved is too little to shift a median, and no group is near one in 1,000.
greens = [(pixel[1], pixel[1]) for row in scene for pixel in row[1:WIDTH]]
curve = option_for(measured_curve(greens, black=512, flicker=4))
fill_pipes()
assert measure() == curve + "\n"

fill_pipes()
start = time.monotonic()
printed = combine()
print(f"combined in {time.monotonic() - start:.2f} s")
assert printed == f"{WIDTH}x{HEIGHT}, threshold 327: {3 * (WIDTH - 1):,} pixels estimated because of movement\n"

true_rows = [pack([sample for pixel in row[1:WIDTH] for sample in pixel], MAX_VALUE) for row in scene]
with open("photo.ppm", "rb") as photo, open("map.pgm", "rb") as grays:
    for file, expected in [(photo, header("P6", WIDTH, HEIGHT, MAX_VALUE)), (grays, header("P5", WIDTH, HEIGHT, 255))]:
        assert file.read(len(expected)) == expected

    for y in range(HEIGHT):
        gray = 128 if y == 0 else 255 if abs(y - MOVED_ROW) <= 1 else 0
        assert grays.read(WIDTH) == bytes([128]) + bytes([gray]) * (WIDTH - 1), y
        row = photo.read(6 * WIDTH)
        assert len(row) == 6 * WIDTH and (gray != 0 or row[6:] == true_rows[y % PERIOD]), y

    assert photo.read() == b"" and grays.read() == b""


def take_digest(name):
    digest = hashlib.sha1()
    with open(name, "rb") as file:
        while chunk := file.read(1 << 20):
            digest.update(chunk)
    os.remove(name)
    return digest.digest()


from_pipes = printed, take_digest("photo.ppm"), take_digest("map.pgm")
for name, shift in zip(NAMES, SHIFTS):
    os.remove(name)
    send_shot(name, *shift)

assert (combine(), take_digest("photo.ppm"), take_digest("map.pgm")) == from_pipes
assert measure() == curve + "\n"

# In the row that moved, every point's greens are far apart or equal, whichever threshold is used.
by_curve = combine("--threshold", curve).replace("curve", "327")
assert (by_curve, take_digest("photo.ppm"), take_digest("map.pgm")) == from_pipes

refused = subprocess.run(command("--max-moved", "0"), capture_output=True, text=True)
message = f"sensor-shift: too much moved: {3 * (WIDTH - 1):,} of {(WIDTH - 1) * (HEIGHT - 1):,}\n"
assert (refused.returncode, refused.stdout, refused.stderr) == (3, "", message)
assert take_digest("map.pgm") == from_pipes[2] and sorted(os.listdir()) == sorted(NAMES)
