#!/usr/bin/env python3
"""One pixel over --max-moved refuses a set, on one to four cores or through a pipe."""
from pnm import write_shots
from program import combine, command, expect_everywhere, refusal, take_outputs, write_old_outputs

WIDTH, HEIGHT = 1301, 1251  # This is just large enough to be shared among four cores.
NOT_SAVED = " (its map wasn't saved, as that would replace an earlier one)"


def expect_accepted(threshold, limit, count):
    summary, usual = combine(*threshold), take_outputs()
    assert f": {count} pixels" in summary and len(usual) == 2, summary
    expect_everywhere(command(*threshold, "--max-moved", limit), (0, summary, ""), usual)


def expect_refused(threshold, limit, counts):
    combine(*threshold)
    words, message = command(*threshold, "--max-moved", limit), f"too much moved: {counts}"
    expect_everywhere(words, refusal(3, message), {"map.pgm": take_outputs()["map.pgm"]})
    write_old_outputs()
    expect_everywhere(words, refusal(3, message + NOT_SAVED))


def write_flat_shots(moved):
    """Each shot is flat, but shots 0,0 and 1,0 are bright at the points that moved. One of them has a green there."""
    shots = [bytearray([level]) * (WIDTH * HEIGHT) for level in range(4)]
    for x, y in moved:
        shots[0][y * WIDTH + x] = shots[1][y * WIDTH + x - 1] = 255
    write_shots(shots, WIDTH, HEIGHT, 255)


# A stripe through every band. With its neighbors it's 13 of the 1,300 covered columns, which is 1%.
stripe = {(x, y) for x in range(100, 111) for y in range(1, HEIGHT)}

# A bump adds three pixels, and a notch takes two away.
one_more = (stripe | {(111, 9)}) - {(100, y) for y in range(1000, 1004)}

for threshold in [[], ["--threshold", "50"], ["--threshold", "0:4,100:20"]]:
    write_flat_shots(stripe)
    expect_accepted(threshold, "1", "16,250")
    write_flat_shots(one_more)
    expect_refused(threshold, "1", "16,251 of 1,625,000")

write_shots([b"FeHgfqhsJiLkjuln", b"GfIhgritKjMlkvdo", b"HgJihsjuLkNplnep", b"IhKjitkvMlFedofq"], 4, 4, 255)
expect_refused(["--threshold", "90:4,130:12"], "44", "4 of 9")
