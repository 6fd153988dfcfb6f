"""What the scripts share: a camera, PGM and PPM bytes, and a way to run the built program."""
import os
import struct
import subprocess

SHIFTS = [(0, 0), (1, 0), (0, 1), (1, 1)]
NAMES = [f"shot{dx}{dy}.pgm" for dx, dy in SHIFTS]


def header(kind, width, height, max_value):
    return f"{kind}\n{width} {height}\n{max_value}\n".encode()


def pack(samples, max_value):
    return struct.pack(f">{len(samples)}{'H' if max_value > 255 else 'B'}", *samples)


def channel_at(pattern, x, y):
    return "rgb".index(pattern[y % 2 * 2 + x % 2])


def read(path):
    with open(path, "rb") as file:
        return file.read()


def with_shots(*options):
    words = [os.environ["PROGRAM"], *options]
    for (dx, dy), name in zip(SHIFTS, NAMES):
        words += ["--shot", f"{dx},{dy}", name]
    return words


def command(*options):
    return with_shots("--out", "photo.ppm", "--map", "map.pgm", *options)


def measuring(*options):
    return with_shots("--measure", *options)


def combine(*options):
    """Writes photo.ppm and map.pgm, and returns what the program printed."""
    return subprocess.run(command(*options), check=True, stdout=subprocess.PIPE, text=True).stdout
