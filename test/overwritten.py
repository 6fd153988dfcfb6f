#!/usr/bin/env python3
"""A shot that's overwritten during a run is refused. Another shot's pipe holds the run halfway."""
from pathlib import Path

from pnm import NAMES, read
from program import command, run_with_change_halfway, take_outputs


def overwrite():
    Path(NAMES[1]).write_bytes(read(NAMES[1]).replace(b"b", b"y"))


# The second set also has a copy, which is reported only if nothing else is wrong.
for levels in [b"abcx", b"abax"]:
    exit_code, message = run_with_change_halfway(command(), levels, overwrite)
    assert exit_code == 1, "a photo was made from two versions of a shot"
    assert message.startswith(f'sensor-shift: "{NAMES[1]}": ') and "changed" in message, message
    assert take_outputs() == {}
