#!/usr/bin/env python3
"""Runs full-size hunts, and checks what the guides print against a simulation of its own.

It audits the rules that are given as arguments, or else a varied few.
"""
import os
import re
import subprocess
import sys
from collections import Counter
from fractions import Fraction
from itertools import combinations
from math import gcd

# Each rule has the (period, cells) of some creatures that an ordinary hunt has to find.
EXPECTED = {
    "B3/S23": [(4, 5), (4, 9), (4, 11), (4, 13)],
    "B36/S23": [(4, 5), (48, 19)],
    "B3678/S34678": [(40, 158)],
    "B368/S245": [(7, 5)],
    "B36/S125": [(8, 6)],
    "B2/S": [(1, 4)],
    "B2/S0": [(1, 4), (6, 12)],
    "B1357/S1357": [],
    "B/S": [],
}
AROUND = [(dx, dy) for dx in (-1, 0, 1) for dy in (-1, 0, 1) if dx or dy]


def history(cells, rule, generations):
    birth, survival = rule.split("/")
    phases = [cells]
    for _ in range(generations):
        counts = Counter((x + dx, y + dy) for x, y in cells for dx, dy in AROUND)
        cells = {
            cell
            for cell in cells | set(counts)
            if str(counts[cell]) in (survival if cell in cells else birth)
        }
        phases.append(cells)
    return phases


def moved(cells, dx, dy):
    return {(x + dx, y + dy) for x, y in cells}


def shape(cells):
    return frozenset(moved(cells, -min(x for x, _ in cells), -min(y for _, y in cells)))


def poses(cells):
    for _ in range(4):
        cells = {(-y, x) for x, y in cells}
        yield shape(cells)
        yield shape({(y, x) for x, y in cells})


def read_rle(entry):
    cells, x, y = set(), 0, 0
    code = entry.split("rule = ")[1].split("\n", 1)[1]
    for count, symbol in re.findall(r"(\d*)([bo$])", code):
        for _ in range(int(count or 1)):
            if symbol == "o":
                cells.add((x, y))
            x, y = (0, y + 1) if symbol == "$" else (x + 1, y)
    return cells


def read_frames(entry):
    """Returns the live cells of each frame in the film strip, by its generation."""
    *lines, captions = entry.split("\n\n")[0].split("\n")[2:]
    starts = [caption.start() for caption in re.finditer("gen", captions)]
    frames = {}
    for age, start, end in zip(re.findall(r"\d+", captions), starts, starts[1:] + [None]):
        marks = [(x, y, c) for y, line in enumerate(lines) for x, c in enumerate(line[start:end])]
        if "·" in entry:
            cells = {(x // 2, y) for x, y, c in marks if c == "█"}
        else:
            cells = {(x, 2 * y) for x, y, c in marks if c in "█▀"}
            cells |= {(x, 2 * y + 1) for x, y, c in marks if c in "█▄"}
        frames[int(age)] = cells
    return frames


def is_flock(phases, rule, step):
    """Tries each way to take up to three pieces of the portrait as a creature of their own."""
    pieces = []
    for x, y in phases[0]:
        near = [p for p in pieces if any((x + dx, y + dy) in p for dx, dy in AROUND)]
        pieces = [p for p in pieces if p not in near] + [{(x, y)}.union(*near)]
    for size in range(1, min(len(pieces), 4)):
        for chosen in combinations(pieces, size):
            one = history(set().union(*chosen), rule, len(phases) - 1)
            if one[-1] != moved(one[0], *step):
                continue
            rest = history(phases[0] - one[0], rule, len(phases) - 1)
            if all(a | b == whole and not a & b for a, b, whole in zip(one, rest, phases)):
                return True
    return False


def audit_entry(entry, rule):
    """Returns the creature's phases, once its figures and pictures are found to be true."""
    period = int(re.search(r"Period +(\d+)", entry)[1])
    east, south = map(int, re.search(r"(\d+) cells? east(?: and (\d+) south)?", entry).groups(0))
    phases = history(read_rle(entry), rule, period)
    assert east > 0 and phases[period] == moved(phases[0], east, south), entry
    assert all(shape(phase) != shape(phases[0]) for phase in phases[1:period]), entry
    assert f"Size       {len(phases[0]):,} cells" in entry, entry
    assert not is_flock(phases, rule, (east, south)), entry

    if south in (0, east):
        cells, time, direction = re.search(r"Speed +(\d+)?c(?:/(\d+))? (\w+)", entry).groups(1)
        assert Fraction(int(cells), int(time)) == Fraction(east, period), entry
        assert direction == ("diagonal" if south else "orthogonal"), entry
    else:
        x, y, time = (n // gcd(east, south, period) for n in (east, south, period))
        assert f"({x},{y})c/{time} oblique" in entry, entry

    frames = read_frames(entry)
    offset = [a - b for a, b in zip(min(frames[0]), min(phases[0]))]
    assert all(cells == moved(phases[age], *offset) for age, cells in frames.items()), entry
    return phases[:period]


def hunt(rule, *options):
    guide = subprocess.check_output([os.environ["PROGRAM"], rule, *options], encoding="utf-8")
    assert all(len(line) <= 80 for line in guide.split("\n")), guide
    return re.split(r"\n\n\d+\. ", guide)


def audit_entries(entries, rule):
    """Returns each creature's phases."""
    seen, creatures = set(), []
    for entry in entries:
        phases = audit_entry(entry, rule)
        own = {pose for phase in phases for pose in poses(phase)}
        assert not own & seen, f"this creature is listed twice: {entry}"
        seen |= own
        creatures.append(phases)
    return creatures


def audit(rule):
    introduction, *entries = hunt(rule)
    assert (f"found {len(entries)} species" if entries else "Nothing was seen") in introduction
    creatures = audit_entries(entries, rule)
    found = [(len(phases), len(phases[0])) for phases in creatures]
    assert all(creature in found for creature in EXPECTED.get(rule, [])), (rule, found)
    print(rule, found)
    return creatures


def audit_collections(finds):
    """Tries every rule's creatures under each rule, mirrored and in their last phase."""
    with open("zoo.rle", "w") as zoo:
        for phases in (phases for creatures in finds.values() for phases in creatures):
            cells = shape({(y, x) for x, y in phases[-1]})
            rows = ("".join("bo"[(x, y) in cells] for x in range(62)) for y in range(62))
            print("x = 62, y = 62", "$\n".join(rows) + "!", sep="\n", file=zoo)

    for rule, creatures in finds.items():
        _, *entries = hunt(rule, "-w", "1", "-g", "1", "-c", "zoo.rle")
        collected = audit_entries([entry for entry in entries if "at line" in entry], rule)
        assert all(phases in collected for phases in creatures), rule


audit_collections({rule: audit(rule) for rule in sys.argv[1:] or EXPECTED})
