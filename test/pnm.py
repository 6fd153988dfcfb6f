"""The bytes of PGM and PPM files, and the files of a set of shots."""
import struct
from pathlib import Path

SHIFTS = [(0, 0), (1, 0), (0, 1), (1, 1)]
NAMES = [f"shot{dx}{dy}.pgm" for dx, dy in SHIFTS]

# The samples of README.md's 2x2 shots.
TINY = [b"abcd", b"efgh", b"ijkl", b"mnop"]


def header(kind, width, height, max_value):
    return f"{kind}\n{width} {height}\n{max_value}\n".encode()


def pack(samples, max_value):
    return struct.pack(f">{len(samples)}{'H' if max_value > 255 else 'B'}", *samples)


def channel_at(pattern, x, y):
    return "rgb".index(pattern[y % 2 * 2 + x % 2])


def read(path):
    return Path(path).read_bytes()


def write_shots(shots, width, height, max_value):
    """Each shot is a list of its samples, or their bytes. They're in the order of NAMES."""
    for name, shot in zip(NAMES, shots):
        samples = pack(shot, max_value) if isinstance(shot, list) else shot
        Path(name).write_bytes(header("P5", width, height, max_value) + samples)
