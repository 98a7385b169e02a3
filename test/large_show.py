#!/usr/bin/env python3
"""Runs $PROGRAM on a show for 400 players, and checks the printed sheets against the spec.

It uses exact fractions, and shares nothing with the program or its C module.
"""
import itertools
import math
import os
import random
import re
import subprocess
from fractions import Fraction

PLAYERS, COUNTS, CLEARANCE = 400, 32, 600  # Lengths are in thousandths.
LIMITS = {"flute": 950, "clarinet": 950, "trumpet": 900, "horn": 800, "snare": 700, "tuba": 500}
SECTIONS = [list(LIMITS)[i * len(LIMITS) // PLAYERS] for i in range(PLAYERS)]


def block(width, spacing):
    return [((i % width - width // 2) * spacing, (i // width) * spacing) for i in range(PLAYERS)]


def rings():
    polar = [(16_000 + 1500 * (i % 5), math.tau * (i // 5) / (PLAYERS // 5)) for i in range(PLAYERS)]
    return [(round(r * math.cos(angle)), 10_000 + round(r * math.sin(angle))) for r, angle in polar]


def write_chart(pictures, pins):
    lines = [f"clearance {CLEARANCE / 1000}"]
    lines += [f"section {name} {limit / 1000}" for name, limit in LIMITS.items()]
    for number, picture in enumerate(pictures):
        lines.append(f"march {COUNTS} to Picture {number}" if number else "start Picture 0")
        for i, (x, y) in enumerate(picture):
            name = f"P{i}" if number == 0 or i in pins else ""
            lines.append(f"{SECTIONS[i]} {x / 1000} {y / 1000} {name}")
    return "\n".join(lines)


def thousandths(text):
    return int(Fraction(text) * 1000)


def pass_too_close(a, b):
    x, y, end_x, end_y = (p - q for p, q in zip(a, b))
    dx, dy = end_x - x, end_y - y
    t = min(max(Fraction(-(x * dx + y * dy), dx * dx + dy * dy), 0), 1) if dx or dy else 0
    return (x + t * dx) ** 2 + (y + t * dy) ** 2 < CLEARANCE**2


def check_sheet(sheet, starts, spots, pins):
    """Returns where the players end up."""
    rows = re.findall(r"^P(\d+) +(\w+) +\((.+?), (.+?)\) +\((.+?), (.+?)\) +(\S+)(.*)$", sheet, re.M)
    assert [(int(row[0]), row[1]) for row in rows] == list(enumerate(SECTIONS))
    moves = [tuple(map(thousandths, row[2:6])) for row in rows]
    ends = [move[2:] for move in moves]
    assert [move[:2] for move in moves] == starts
    assert sorted(zip(SECTIONS, ends)) == sorted(zip(SECTIONS, spots))
    assert all(ends[i] == spots[i] for i in pins)

    for (x, y, end_x, end_y), (_, section, *_, stride, notes) in zip(moves, rows):
        squared = Fraction((end_x - x) ** 2 + (end_y - y) ** 2, COUNTS**2)
        printed = thousandths(stride)
        assert squared <= printed**2 and (printed == 0 or (printed - 1) ** 2 < squared)
        is_over = squared > LIMITS[section] ** 2
        assert ("OVER THE LIMIT" in notes) == is_over
        assert not (is_over and "exchanged" in notes)

    pairs = itertools.combinations(range(PLAYERS), 2)
    close = [(a, b) for a, b in pairs if pass_too_close(moves[a], moves[b])]
    assert [(int(a), int(b)) for a, b in re.findall(r"P(\d+) and P(\d+)", sheet)] == close

    _, matched, repaired = map(int, re.search(r"Near collisions(.*)", sheet)[1].split())
    assert repaired == len(close) < matched
    old, shortest, final = map(thousandths, re.search(r"Longest stride(.*)", sheet)[1].split())
    assert shortest <= old and shortest <= final == max(thousandths(row[6]) for row in rows)
    return ends


random.seed(1)
pictures = [block(25, 1250), rings(), block(40, 1500)]
pins = set(random.sample(range(PLAYERS), 12))
run = subprocess.run([os.environ["PROGRAM"]], input=write_chart(pictures, pins), text=True, capture_output=True)
assert (run.returncode, run.stderr) == (1, ""), run.stderr
assert "OVER THE LIMIT" in run.stdout and "exchanged" in run.stdout

sheets = run.stdout.split("\n\n\n")
assert len(sheets) == len(pictures) - 1
starts = pictures[0]
for sheet, spots in zip(sheets, pictures[1:]):
    starts = check_sheet(sheet, starts, spots, pins)
