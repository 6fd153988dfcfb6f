#!/usr/bin/env python3
"""Four named pipes that one writer serves side by side give the same answer as files."""
import contextlib
import fcntl
import itertools
import multiprocessing
import os
import random
import subprocess
import time
from pathlib import Path

from pnm import NAMES, TINY, header
from program import command, measuring, take_outputs

rng = random.Random(1)


def answer(words):
    run = subprocess.run(words, capture_output=True, timeout=30)
    return run.returncode, run.stdout, run.stderr, take_outputs()


def expect_as_from_files(words, shots, write):
    """Each shot is a list of its header and its rows. `write` sends them to the pipes."""
    for name, shot in zip(NAMES, shots):
        Path(name).write_bytes(b"".join(shot))
    expected = answer(words)

    for name in NAMES:
        os.remove(name)
        os.mkfifo(name)
    writer = multiprocessing.get_context("fork").Process(target=write, args=[shots], daemon=True)
    writer.start()
    assert answer(words) == expected, words

    writer.kill()
    writer.join()
    for name in NAMES:
        os.remove(name)
    return expected[0]


def write_in_turn(shots):
    pipes = [open(name, "wb", buffering=0) for name in NAMES]
    for rows in zip(*shots):
        for pipe, row in zip(pipes, rows):
            pipe.write(row)


tiny = [[header("P5", 2, 2, 255), samples[:2], samples[2:]] for samples in TINY]
for words in [command(), measuring()]:
    assert expect_as_from_files(words, tiny, write_in_turn) == 0


def some_writer():
    """Draws a writer that sends each row to all four pipes before it goes on to the next."""
    seed, opening, serving = rng.random(), rng.sample(range(4), 4), rng.sample(range(4), 4)
    is_lazy, is_shuffled, is_pipe_small = (rng.random() < 0.3 for _ in range(3))
    piece = rng.choice([2049, 1 << 20])  # A pipe holds only half as much in such small pieces.
    held = rng.choice([1, 4096, 1 << 17])  # A library may hold bytes back until it has this many.

    def write(shots):
        order, pipes, unsent = random.Random(seed), {}, [b""] * 4

        def pipe(number):
            if number not in pipes:
                time.sleep(0.01)  # A pipe that has no writer yet mustn't look empty.
                pipes[number] = open(NAMES[number], "wb", buffering=0)
                if is_pipe_small:
                    fcntl.fcntl(pipes[number], fcntl.F_SETPIPE_SZ, 4096)
            return pipes[number]

        def send(number, size):
            for at in range(0, size, piece):
                pipe(number).write(unsent[number][at : min(at + piece, size)])
            unsent[number] = unsent[number][size:]

        with contextlib.suppress(BrokenPipeError):
            for number in [] if is_lazy else opening:
                pipe(number)
            for rows in itertools.zip_longest(*shots, fillvalue=b""):
                for number in order.sample(serving, 4) if is_shuffled else serving:
                    unsent[number] += rows[number]
                    send(number, len(unsent[number]) // held * held)
            for number in opening:
                send(number, len(unsent[number]))
                pipe(number).close()

    return write


def some_shots(width, height, max_value):
    """No byte is above 7, so these are still enough to measure if the maximum is 255 or 65535."""
    size = width * (2 if max_value > 255 else 1)
    low_bits = bytes(byte & 7 for byte in range(256))
    return [[header("P5", width, height, max_value)] + [rng.randbytes(size).translate(low_bits) for _ in range(height)] for _ in NAMES]


WAYS = [command("--threshold", "3"), measuring()]
for width, height, max_value in [(2, 9, 255), (100, 100, 65535), (1500, 400, 255), (15_361, 30, 65535), (16_000, 30, 65535)]:
    shots = some_shots(width, height, max_value)
    for words, _ in itertools.product(WAYS, range(20)):
        assert expect_as_from_files(words, shots, some_writer()) == 0

# Of any two faults, the same one is reported.
FAULTS = [
    lambda shot: [b"P6" + shot[0][2:], *shot[1:]],
    lambda shot: [header("P5", 16_000, 31, 4095), *shot[1:]],
    lambda shot: [*shot[:9], b"\xff" * 32_000, *shot[10:]],
    lambda shot: shot[:-1],
    lambda shot: [*shot, b"!"],
]
for words, first, second in itertools.product(WAYS, FAULTS, FAULTS):
    shots = some_shots(16_000, 30, 4095)
    for fault, number in zip([first, second], rng.sample(range(4), 2)):
        shots[number] = fault(shots[number])
    assert expect_as_from_files(words, shots, some_writer()) == 1

# If a pipe's name is mistyped, its writer never gets going.
for words, name in itertools.product(WAYS, NAMES):
    assert expect_as_from_files(["typo" if word == name else word for word in words], tiny, write_in_turn) == 1
