#!/usr/bin/env python3
"""Runs $PROGRAM on a show for 400 players, with and without bends and a limit, and checks the printed sheets.

It uses exact fractions, and shares nothing with the program or its C module.
"""
import itertools
import math
import os
import random
import re
import subprocess
from fractions import Fraction

import paths

PLAYERS, COUNTS, CLEARANCE = 400, 32, 600  # Lengths are in thousandths.
LIMITS = {"flute": 950, "clarinet": 950, "trumpet": 900, "horn": 800, "snare": 700, "tuba": 500}
SECTIONS = [list(LIMITS)[i * len(LIMITS) // PLAYERS] for i in range(PLAYERS)]


def block(width, spacing):
    return [((i % width - width // 2) * spacing, (i // width) * spacing) for i in range(PLAYERS)]


def rings():
    polar = [(16_000 + 1500 * (i % 5), math.tau * (i // 5) / (PLAYERS // 5)) for i in range(PLAYERS)]
    return [(round(r * math.cos(angle)), 10_000 + round(r * math.sin(angle))) for r, angle in polar]


def write_chart(pictures, pins, vias, first_limit):
    lines = [f"clearance {CLEARANCE / 1000}"]
    lines += [f"section {name} {limit / 1000}" for name, limit in LIMITS.items()]
    for number, picture in enumerate(pictures):
        lines.append(f"march {COUNTS} to Picture {number}" if number else "start Picture 0")
        if number == 1 and first_limit:
            lines.append(f"limit {first_limit / 1000}")
        for i, (x, y) in enumerate(picture):
            name = f"P{i}" if number == 0 or i in pins else ""
            lines.append(f"{SECTIONS[i]} {x / 1000} {y / 1000} {name}")
        if number:
            lines += [f"via {x / 1000} {y / 1000} P{i}" for i, (x, y) in vias.items()]
    return "\n".join(lines)


def thousandths(text):
    return int(Fraction(text) * 1000)


def noted_points(rows, pattern):
    found = {int(row[0]): re.search(pattern + r" \((.+?), (.+?)\)", row[7]) for row in rows}
    return {i: tuple(map(thousandths, match.groups())) for i, match in found.items() if match}


def check_sheet(sheet, starts, spots, pins, vias, limit):
    """Returns where the players end up."""
    rows = re.findall(r"^P(\d+) +(\w+) +\((.+?), (.+?)\) +\((.+?), (.+?)\) +(\S+)(.*)$", sheet, re.M)
    assert [(int(row[0]), row[1]) for row in rows] == list(enumerate(SECTIONS))
    moves = [tuple(map(thousandths, row[2:6])) for row in rows]
    ends = [move[2:] for move in moves]
    assert [move[:2] for move in moves] == starts
    assert sorted(zip(SECTIONS, ends)) == sorted(zip(SECTIONS, spots))
    assert all(ends[i] == spots[i] for i in pins)

    bends = noted_points(rows, "bent via")
    assert noted_points(rows, "pinned, via") == vias and not bends.keys() & vias.keys()
    marched = [paths.doubled_path(move[:2], vias.get(i) or bends.get(i), move[2:]) for i, move in enumerate(moves)]
    for path, (_, section, *_, printed, notes) in zip(marched, rows):
        stride = paths.stride(path, COUNTS)
        assert thousandths(printed) == stride
        is_over = stride > min(limit or math.inf, LIMITS[section])
        assert ("OVER THE LIMIT" in notes) == is_over
        assert not (is_over and ("exchanged" in notes or "bent" in notes))

    close = [(a, b) for a, b, _, _ in paths.near_collisions(marched, CLEARANCE)]
    assert [(int(a), int(b)) for a, b in re.findall(r"P(\d+) and P(\d+)", sheet)] == close

    _, matched, repaired, *bent = map(int, re.search(r"Near collisions(.*)", sheet)[1].split())
    assert repaired < matched
    if bent:
        assert bends and f"After {len(bends)} bends" in sheet and bent[0] == len(close) <= repaired - len(bends)
    else:
        assert not bends and repaired == len(close)
    old, shortest, *_, final = map(thousandths, re.search(r"Longest stride(.*)", sheet)[1].split())
    assert shortest <= old and shortest <= final == max(thousandths(row[6]) for row in rows)
    return ends


def check_show(pictures, pins, vias, options, first_limit=None):
    """Returns where the players stand in each picture."""
    chart = write_chart(pictures, pins, vias, first_limit)
    run = subprocess.run([os.environ["PROGRAM"], *options], input=chart, text=True, capture_output=True)
    assert (run.returncode, run.stderr) == (1, ""), run.stderr
    assert "OVER THE LIMIT" in run.stdout and "exchanged" in run.stdout

    sheets = run.stdout.split("\n\n\n")
    assert len(sheets) == len(pictures) - 1
    places = [pictures[0]]
    for sheet, spots, limit in itertools.zip_longest(sheets, pictures[1:], [first_limit]):
        places.append(check_sheet(sheet, places[-1], spots, pins, vias, limit))
    return places


random.seed(1)
pictures = [block(25, 1250), rings(), block(40, 1500)]
pins = set(random.sample(range(PLAYERS), 12))
check_show(pictures, pins, {}, [])

vias = {i: random.choice(pictures[0]) for i in sorted(pins)[::2]}
assert check_show(pictures, pins, vias, []) == check_show(pictures, pins, vias, ["--bend"])

# This is below some sections' limits, and above others'.
check_show(pictures, pins, vias, ["--bend"], first_limit=750)
