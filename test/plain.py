"""A slow and obvious combiner, written from the spec. It can give any one pixel by itself."""
import functools
import itertools
import statistics
from dataclasses import dataclass

from pnm import SHIFTS, channel_at


def square_around(x, y):
    return itertools.product(range(x - 1, x + 2), range(y - 1, y + 2))


def mirror(at, size):
    return 1 if at < 0 else size - 2 if at == size else at


def value_at(threshold, level):
    if isinstance(threshold, int):
        return threshold
    for (left, low), (right, high) in zip(threshold, threshold[1:]):
        if left <= level <= right:
            return low + (high - low) * (level - left) // (right - left)
    return threshold[0 if level < threshold[0][0] else -1][1]


def option_for(threshold):
    return str(threshold) if isinstance(threshold, int) else ",".join(f"{level}:{n}" for level, n in threshold)


def measured_curve(points, black, flicker):
    """Each point is its two greens."""
    groups = {}
    for greens in points:
        groups.setdefault(max(min(greens) - black, 15).bit_length(), []).append(greens)

    curve, noise = [], 0
    for _, group in sorted(groups.items()):
        if 1000 * len(group) >= len(points):
            level = max(map(min, group))
            noise = max(noise, 8 * (statistics.median_low(abs(a - b) for a, b in group) + 1))
            curve.append((level, min(noise + flicker * max(level - black, 0) // 100, 65535)))
    return curve


@dataclass
class Plain:
    shots: list  # Each is its samples, in reading order.
    width: int
    height: int
    pattern: str
    threshold: int | list  # A curve is a list of (LEVEL, N) pairs.

    def readings(self, x, y, channel):
        return [
            shot[(y - dy) * self.width + x - dx]
            for shot, (dx, dy) in zip(self.shots, SHIFTS)
            if channel_at(self.pattern, x - dx, y - dy) == channel
        ]

    def nearest(self, x, y, channel):
        points = [(x, y)] if channel_at(self.pattern, x, y) == channel else square_around(x, y)
        return [
            self.shots[0][mirror(row, self.height) * self.width + mirror(column, self.width)]
            for column, row in points
            if channel_at(self.pattern, column, row) == channel
        ]

    def has_moved(self, x, y):
        if not (1 <= x < self.width and 1 <= y < self.height):
            return False
        first, second = self.readings(x, y, 1)
        return abs(first - second) > value_at(self.threshold, min(first, second))

    @functools.cached_property
    def points(self):
        return [self.readings(x, y, 1) for y in range(1, self.height) for x in range(1, self.width)]

    def measured(self, black, flicker):
        return measured_curve(self.points, black, flicker)

    def noise(self, black):
        """The largest of the remaining groups' noises."""
        return max(n for _, n in self.measured(black, flicker=0))

    def pixel(self, x, y):
        """Returns the photo's red, green and blue, and the map's gray."""
        is_near = any(self.has_moved(*point) for point in square_around(x, y))
        gray = 128 if x == 0 or y == 0 else 255 if is_near else 0
        channels = [(self.nearest if gray else self.readings)(x, y, channel) for channel in range(3)]
        return [(2 * sum(values) + len(values)) // (2 * len(values)) for values in channels], gray
