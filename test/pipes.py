#!/usr/bin/env python3
"""Four named pipes that one writer serves side by side give the same answer as files."""
import multiprocessing
import os
import subprocess
from pathlib import Path

from pnm import NAMES, command, header, measuring, read

OUTPUTS = ["photo.ppm", "map.pgm"]


def answer(words):
    run = subprocess.run(words, capture_output=True, timeout=30)
    saved = {name: read(name) for name in OUTPUTS if Path(name).exists()}
    for name in saved:
        os.remove(name)
    return run.returncode, run.stdout, run.stderr, saved


def expect_as_from_files(words, shots, write):
    """Each shot is a list of its header and its rows. `write` sends them to the pipes."""
    for name, shot in zip(NAMES, shots):
        Path(name).write_bytes(b"".join(shot))
    expected = answer(words)

    for name in NAMES:
        os.remove(name)
        os.mkfifo(name)
    writer = multiprocessing.get_context("fork").Process(target=write, args=[shots], daemon=True)
    writer.start()
    assert answer(words) == expected, words

    writer.kill()
    writer.join()
    for name in NAMES:
        os.remove(name)
    return expected[0]


def write_in_turn(shots):
    pipes = [open(name, "wb", buffering=0) for name in NAMES]
    for rows in zip(*shots):
        for pipe, row in zip(pipes, rows):
            pipe.write(row)


tiny = [[header("P5", 2, 2, 255), samples[:2], samples[2:]] for samples in [b"abcd", b"efgh", b"ijkl", b"mnop"]]
for words in [command(), measuring()]:
    assert expect_as_from_files(words, tiny, write_in_turn) == 0
