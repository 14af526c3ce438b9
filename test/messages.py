#!/usr/bin/env python3
"""Checks that the largest real pass, of 5,000 gaps with eight messages of 255 bytes, is planned
within a minute, and saves more than one message or the old encoder would."""
import os
import random
import subprocess

CAPACITY = 20_000

rng = random.Random(1)
gaps, end = [], 0
for _ in range(5_000):
    first = end + (500 if rng.random() < 0.1 else rng.randint(1, 12))
    end = first + rng.randint(1, 8)
    gaps.append(f"{first}-{end - 1}\n")


def run(messages):
    output = subprocess.run(
        [os.environ["PROGRAM"], f"--slots={end}", f"--next-block={end}", f"--incoming={end // 2}",
         "--message-bytes=255", f"--capacity={CAPACITY}", f"--messages={messages}"],
        input="".join(gaps), stdout=subprocess.PIPE, text=True, check=True, timeout=60,
    ).stdout
    return [line.split() for line in output.splitlines() if line]


def score(row):
    return tuple(int(row[column].split("/")[0]) for column in (5, 3))


lines = run(messages=8)
sizes = [len(bytes.fromhex(line[1])) for line in lines if line[0] == "message"]
new, old = lines[-2:]
assert len(sizes) == 8 and max(sizes) <= 255 and sum(sizes) == int(new[1])
assert score(new)[1] + int(new[2]) <= CAPACITY
assert score(new) > score(old)
assert score(new) > score(run(messages=1)[-2])
