#!/usr/bin/env python3
"""Among other people's files, a run saves both outputs or changes nothing.

This needs root, to give files to other users. The program then runs without root's powers.
"""
import itertools
import os
import shutil
import subprocess
import sys
from pathlib import Path

from pnm import TINY, write_shots
from program import run_with_change_halfway, with_shots

ME, OWNER, COLLEAGUE = os.geteuid(), 1234, 1235
PHOTO, MAP = "team/photo.ppm", "team/map.pgm"
SAVED = {PHOTO: b"P6\n2 2\n255\nacdabdacdacd", MAP: b"P5\n2 2\n255\n\x80\x80\x80\xff"}


def only_with(powers):
    return ["setpriv", f"--bounding-set=-all{powers}", "--inh-caps=-all"]


def run_with(powers, words):
    return subprocess.run(only_with(powers) + words, capture_output=True, text=True)


def give(path, user, mode):
    os.chown(path, user, os.getegid())
    os.chmod(path, mode)


def set_up(folder, photo, grays):
    """Each is a user and a mode, or None for a file that isn't there."""
    shutil.rmtree("team", ignore_errors=True)
    os.mkdir("team")
    give("team", *folder)
    for name, earlier in [(PHOTO, photo), (MAP, grays)]:
        if earlier:
            Path(name).write_text("old")
            give(name, *earlier)


def team_files():
    return {str(path): (path.read_bytes(), path.stat().st_ino, path.stat().st_ctime_ns) for path in Path("team").iterdir()}


def combine(powers, *options):
    return run_with(powers, with_shots("--out", PHOTO, "--map", MAP, "--threshold", "2", *options))


def can_replace(powers, name):
    """Finds out by doing it, with ordinary tools."""
    script = 'if [ -e "$0" ]; then : >> "$0"; fi && : > "$0.new" && mv -f "$0.new" "$0"'
    return run_with(powers, ["sh", "-c", script, name]).returncode == 0


if ME != 0 or not shutil.which("setpriv") or run_with("", ["true"]).returncode != 0:
    Path(os.environ["SKIP_FILE"]).write_text("it needs root and setpriv")
    sys.exit()

write_shots(TINY, 2, 2, 255)

# I may write my colleague's map, but only its owner may remove it.
for photo in [(ME, 0o644), None]:
    set_up((OWNER, 0o3775), photo, (COLLEAGUE, 0o664))
    before = team_files()
    run = combine("")
    assert (run.returncode, run.stdout, run.stderr) == (1, "", f'sensor-shift: "{MAP}": access is denied\n'), run
    assert team_files() == before, "a refused run changed the folder"

# Whoever owns what, both are saved if both can be replaced. Otherwise the run names one that can't be, and changes nothing.
POWERS = ["", ",+fowner", ",+dac_override", ",+chown,+fowner,+dac_override"]
FOLDERS = list(itertools.product([ME, OWNER, COLLEAGUE], [0o755, 0o2775, 0o3775]))
FILES = [None, (ME, 0o644), (ME, 0o444), (COLLEAGUE, 0o664), (COLLEAGUE, 0o644)]
for powers, *layout in itertools.product(POWERS, FOLDERS, FILES, FILES):
    set_up(*layout)
    barred = [name for name in SAVED if not can_replace(powers, name)]

    set_up(*layout)
    before = team_files()
    run = combine(powers)
    if barred:
        assert run.returncode == 1 and any(f'sensor-shift: "{name}' in run.stderr for name in barred), (layout, run)
        assert run.stderr.endswith('": access is denied\n'), (layout, run)
        assert team_files() == before, ("a refused run changed the folder", layout, run)
    else:
        assert run.returncode == 0, (layout, run)
        assert {name: file[0] for name, file in team_files().items()} == SAVED, (layout, run)

# A set in which too much moved replaces neither, so it doesn't matter whether it could.
set_up((OWNER, 0o3775), (COLLEAGUE, 0o664), (COLLEAGUE, 0o664))
before = team_files()
assert combine("", "--max-moved", "0").returncode == 3 and team_files() == before

# The map may also become impossible to replace during a run, which a shot's pipe holds halfway.
for change, reason in [
    (f"echo old > {MAP}; chown {COLLEAGUE} {MAP}; chmod 664 {MAP}", "access is denied"),
    ("chmod g-w team", "access is denied"),
    (f"mkdir {MAP}", "it's a folder"),
]:
    set_up((OWNER, 0o3775), None, None)
    Path("mine.ppm").write_text("old")
    words = only_with("") + with_shots("--out", "mine.ppm", "--map", MAP)
    answer = run_with_change_halfway(words, b"abcx", lambda: subprocess.run(change, shell=True, check=True))
    assert answer == (1, f'sensor-shift: "{MAP}": {reason}\n'), (change, answer)
    assert Path("mine.ppm").read_bytes() == b"old", change
