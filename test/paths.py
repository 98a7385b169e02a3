"""Paths, strides and gaps for the scripts in this folder.

It uses exact fractions, and shares nothing with the program or its C module. Lengths are in thousandths.
"""
import functools
import itertools
import math
from fractions import Fraction


def squared_distance(start, end):
    return (end[0] - start[0]) ** 2 + (end[1] - start[1]) ** 2


def doubled_path(start, via, end):
    """Twice where a player is at the start, halfway and at the end. With no `via`, the path is straight."""
    pairs = [(start, start), (via, via) if via else (start, end), (end, end)]
    return tuple((p[0] + q[0], p[1] + q[1]) for p, q in pairs)


def squared_span(path):
    """The square of the true stride times the counts."""
    start, halfway, end = path
    return max(squared_distance(start, halfway), squared_distance(halfway, end))


def stride(path, counts):
    """Rounded up."""
    span = squared_span(path)
    return math.isqrt(span - 1) // counts + 1 if span else 0


@functools.cache
def closest(path_a, path_b):
    """The least squared gap between two paths, and the first fraction of the march at which it's so."""
    offsets = [(p[0] - q[0], p[1] - q[1]) for p, q in zip(path_a, path_b)]
    found = []
    for half, ((x, y), (end_x, end_y)) in enumerate(zip(offsets, offsets[1:])):
        dx, dy = end_x - x, end_y - y
        t = min(max(Fraction(-(x * dx + y * dy), dx * dx + dy * dy), 0), 1) if dx or dy else 0
        found.append((Fraction((x + t * dx) ** 2 + (y + t * dy) ** 2, 4), Fraction(half + t, 2)))
    return min(found)


def stay_apart_in_x(path_a, path_b, distance):
    """This is true of most pairs in a large band, and is much quicker than `closest`."""
    offsets = [p[0] - q[0] for p, q in zip(path_a, path_b)]
    return min(offsets) >= 2 * distance or max(offsets) <= -2 * distance


def near_collisions(paths, clearance):
    """Yields each pair that's too close, their gap rounded down, and the fraction of the march at which it's so."""
    for a, b in itertools.combinations(range(len(paths)), 2):
        if not stay_apart_in_x(paths[a], paths[b], clearance):
            squared_gap, when = closest(paths[a], paths[b])
            if squared_gap < clearance**2:
                yield a, b, math.isqrt(math.floor(squared_gap)), when
