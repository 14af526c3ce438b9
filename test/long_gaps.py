#!/usr/bin/env python3
"""Checks that with --defer-over, an outage of 50,000 blocks among 5,000 short gaps is deferred, and
the pass gets the messages that it would without the outage."""
import os
import random
import subprocess

rng = random.Random(1)
gaps, end = [], 0
for at in range(5_001):
    first = end + (500 if rng.random() < 0.1 else rng.randint(1, 12))
    end = first + (50_000 if at == 2_500 else rng.randint(1, 8))
    gaps.append(f"{first}-{end - 1}")
outage = gaps[2_500]


def run(missing, *options):
    """Returns the lines before the comparison."""
    return subprocess.run(
        [os.environ["PROGRAM"], f"--slots={end}", f"--next-block={end}", "--incoming=5000",
         "--message-bytes=255", "--messages=2", "--capacity=20000", *options],
        input="".join(f"{gap}\n" for gap in missing),
        stdout=subprocess.PIPE, text=True, check=True, timeout=60,
    ).stdout.split("\n\n")[0].splitlines()


assert f"deferred {outage}" not in run(gaps)

lines = run(gaps, "--defer-over=1000")
lines.remove(f"deferred {outage}")
assert lines == run(gap for gap in gaps if gap != outage)
