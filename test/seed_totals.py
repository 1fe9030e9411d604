#!/usr/bin/env python3
"""A guide to several lists of seeds has the totals of their own guides."""
import os
import random
import re
import subprocess
from collections import Counter


def counts(command, seeds):
    """Returns a guide's counts of worlds, of each fate, and of each creature's sightings."""
    guide = subprocess.check_output(
        [os.environ["PROGRAM"], *command.split(), "-s", seeds], encoding="utf-8"
    )
    assert f" {seeds}.\nWithin" in guide
    introduction, *entries = re.split(r"\n\n\d+\. ", guide.replace(",", ""))
    found = Counter({fate: int(n) for n, fate in re.findall(r"\n +(\d+) (.*)", introduction)})
    found["worlds"] = int(re.search(r"stirred up (\d+)", introduction)[1])
    for entry in entries:
        portrait = entry.split("RLE")[1].strip()
        individuals, worlds = re.search(r"Sightings +(\d+) in (\d+)", entry).groups()
        found[portrait, "individuals"], found[portrait, "worlds"] = int(individuals), int(worlds)
    assert entries
    return found


def expect_totals(command, lists):
    totals = sum((counts(command, seeds) for seeds in lists), Counter())
    assert counts(command, ",".join(lists)) == totals, command


expect_totals("B3678/S34678", ["26", "5", "13"])
expect_totals("B2/S0 -w 45", [str(2**64 - 1), "0", str(2**63), str(2**63 - 1)])

# Together, these are about as long as Linux lets an argument be.
random.seed(1)
many = [str(seed) for seed in random.sample(range(100_000), 21_000)]
expect_totals("B3/S23 -w 1 -g 30", [",".join(many[part::3]) for part in range(3)])
