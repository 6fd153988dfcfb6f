"""Ways to run the built program on the shots that pnm.py names."""
import os
import subprocess
from pathlib import Path

from pnm import NAMES, SHIFTS, header, read, write_shots

OUTPUTS = ["photo.ppm", "map.pgm"]


def with_shots(*options):
    words = [os.environ["PROGRAM"], *options]
    for (dx, dy), name in zip(SHIFTS, NAMES):
        words += ["--shot", f"{dx},{dy}", name]
    return words


def command(*options):
    return with_shots("--out", "photo.ppm", "--map", "map.pgm", *options)


def measuring(*options):
    return with_shots("--measure", *options)


def with_last_shot_on_stdin(words):
    return ["/dev/stdin" if word == NAMES[3] else word for word in words]


def combine(*options):
    """Writes photo.ppm and map.pgm, and returns what the program printed."""
    return subprocess.run(command(*options), check=True, stdout=subprocess.PIPE, text=True).stdout


def files():
    return {name: (read(name), os.stat(name).st_mtime_ns) for name in os.listdir()}


def expect_everywhere(words, expected, saved={}, core_counts="1234"):
    """Runs a command on each number of cores, and then with its last shot in a pipe.

    Each run has to give the `expected` exit code, output and message, and save the contents in
    `saved`. It may change no other file. What it saved is put back as it was for the next run.
    """
    ways = [(words, cores, b"") for cores in core_counts] + [(with_last_shot_on_stdin(words), "4", read(NAMES[3]))]
    for way, cores, piped in ways:
        before = files()
        run = subprocess.run(way, input=piped, capture_output=True, env={**os.environ, "STET_CORES": cores})
        assert (run.returncode, run.stdout.decode(), run.stderr.decode()) == expected, (cores, run, expected)

        after = files()
        for name, contents in saved.items():
            assert after.pop(name)[0] == contents, (cores, way, name)
            os.remove(name)
            if name in before:
                Path(name).write_bytes(before.pop(name)[0])
        assert after == before, (cores, way)


def refusal(exit_code, message):
    return exit_code, "", f"sensor-shift: {message}\n"


def write_old_outputs():
    for name in OUTPUTS:
        Path(name).write_bytes(b"old")


def take_outputs():
    """Removes whichever outputs there are, and returns their contents."""
    saved = {name: read(name) for name in OUTPUTS if Path(name).exists()}
    for name in saved:
        os.remove(name)
    return saved


def run_with_change_halfway(words, levels, change):
    """Runs a command on flat shots of these four levels, and returns its exit code and message.

    The last shot comes through a pipe, which holds the run halfway while `change` is called.
    """
    width, height = 1024, 4096
    shots = [bytes([level]) * (width * height) for level in levels]
    write_shots(shots[:3], width, height, 255)
    for name in NAMES[:3]:
        os.utime(name, (0, 0))  # Even a disk with a coarse clock then shows a change to it.

    # Half of a shot is far more than a pipe holds, so writing it waits for the program.
    half = width * height // 2
    run = subprocess.Popen(with_last_shot_on_stdin(words), stdin=subprocess.PIPE, stderr=subprocess.PIPE)
    run.stdin.write(header("P5", width, height, 255) + shots[3][:half])
    run.stdin.flush()
    change()
    _, message = run.communicate(shots[3][half:])
    return run.returncode, message.decode()
