#!/usr/bin/env python3
"""Runs real hunts at once on one large collection, and kills some of them."""
import os
import random
import re
import subprocess
import time
from pathlib import Path


def start(seed, path):
    command = [os.environ["PROGRAM"], "B2/S0", "-w", "300", "-g", "40", "-s", str(seed), "-c", path]
    return subprocess.Popen(command, stdout=subprocess.PIPE, encoding="utf-8")


def finish(hunt):
    guide, _ = hunt.communicate(timeout=300)
    assert hunt.returncode == 0
    return guide


def runs(text):
    return [re.sub(r"\s", "", found) for found in re.findall(r"rule = .*\n([^!]*!)", text)]


# Thousands of patterns that explode, and a huge one, with no newline at the end.
random.seed(1)
soups = ("$".join("".join(random.choices("bo", k=6)) for _ in range(6)) for _ in range(3000))
had = "".join(f"x = 6, y = 6\n{soup}!\n" for soup in soups) + "x = 0, y = 0\n"
had += "2bo3b2o999999$\n" * 100_000 + "!"
Path("zoo.rle").write_text(had)
os.symlink("zoo.rle", "link.rle")

began = time.monotonic()
finds = set(runs(finish(start(1, "zoo.rle"))))
duration = time.monotonic() - began

seeds = [2, 2, 3, 4, 5, 6]
hunts = [start(seed, ["zoo.rle", "link.rle"][i % 2]) for i, seed in enumerate(seeds)]
for doomed in [start(seed, "zoo.rle") for seed in range(7, 11)]:
    time.sleep(duration / 2)
    doomed.kill()
    doomed.communicate()
for hunt in hunts:
    finds.update(runs(finish(hunt)))

contents = Path("zoo.rle").read_text()
assert contents.startswith(had + "\n") and os.path.islink("link.rle")
gained = contents[len(had) + 1 :]
assert re.fullmatch(r"(#N .+\nx = \d+, y = \d+, rule = B2/S0\n[\dbo$\n]+!\n)+", gained), gained
assert len(runs(gained)) == len(set(runs(gained))) > 5, gained

again = finish(start(2, "zoo.rle"))
assert "and gains 0." in again and finds <= set(runs(again)), again
assert Path("zoo.rle").read_text() == contents
