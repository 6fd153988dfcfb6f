#!/usr/bin/env python3
"""Among other people's files, a run saves both outputs or changes nothing.

This needs root, to give files to other users. The program then runs without root's powers.
"""
import os
import shutil
import subprocess
import sys
from pathlib import Path

from pnm import NAMES, with_shots

ME, OWNER, COLLEAGUE = os.geteuid(), 1234, 1235
PHOTO, MAP = "team/photo.ppm", "team/map.pgm"


def run_with(powers, words):
    return subprocess.run(["setpriv", f"--bounding-set=-all{powers}", "--inh-caps=-all", *words], capture_output=True, text=True)


def give(path, user, mode):
    os.chown(path, user, os.getegid())
    os.chmod(path, mode)


def set_up(folder, photo, grays):
    """Each is a user and a mode, or None for a file that isn't there."""
    shutil.rmtree("team", ignore_errors=True)
    os.mkdir("team")
    give("team", *folder)
    for name, earlier in [(PHOTO, photo), (MAP, grays)]:
        if earlier:
            Path(name).write_text("old")
            give(name, *earlier)


def team_files():
    return {str(path): (path.read_bytes(), path.stat().st_ino, path.stat().st_ctime_ns) for path in Path("team").iterdir()}


def combine(powers, *options):
    return run_with(powers, with_shots("--out", PHOTO, "--map", MAP, "--threshold", "2", *options))


if ME != 0 or not shutil.which("setpriv") or run_with("", ["true"]).returncode != 0:
    Path(os.environ["SKIP_FILE"]).write_text("it needs root and setpriv")
    sys.exit()

for name, samples in zip(NAMES, ["abcd", "efgh", "ijkl", "mnop"]):
    Path(name).write_text(f"P5 2 2 255 {samples}")

# I may write my colleague's map, but only its owner may remove it.
for photo in [(ME, 0o644), None]:
    set_up((OWNER, 0o3775), photo, (COLLEAGUE, 0o664))
    before = team_files()
    run = combine("")
    assert (run.returncode, run.stdout, run.stderr) == (1, "", f'sensor-shift: "{MAP}": access is denied\n'), run
    assert team_files() == before, "a refused run changed the folder"
