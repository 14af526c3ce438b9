#!/usr/bin/env python3
"""Checks that a request is ready in time when a long outage follows 20,000 short gaps, everything
is at risk, and the pass can carry the outage and only some of the rest."""
import os
import random
import subprocess

OUTAGE = 1_000_000

rng = random.Random(1)
gaps, end = [], 0
for _ in range(20_000):
    first = end + (500 if rng.random() < 0.005 else rng.randint(1, 2))
    end = first + rng.randint(1, 3)
    gaps.append(f"{first}-{end - 1}\n")
gaps.append(f"{end + 100}-{end + 99 + OUTAGE}\n")

output = subprocess.run(
    [os.environ["PROGRAM"], "--slots=2000000", "--next-block=2000000", "--incoming=2000000",
     "--message-bytes=255", f"--capacity={OUTAGE + 30_000}"],
    input="".join(gaps), stdout=subprocess.PIPE, text=True, check=True, timeout=120,
).stdout
new, old = (int(row.split()[5].split("/")[0]) for row in output.splitlines()[-2:])
assert new > OUTAGE > old
