#!/usr/bin/env python3
"""Times the slowest kinds of real pass. Machines differ, so each is measured against a small pass
that's searched exactly."""
import os
import random
import resource
import subprocess

MAX_RATIO = 2.2  # That's half of what the first pass here once took.


def listed(count, hole, size):
    rng, gaps, end = random.Random(1), [], 0
    for at in range(count):
        first = end + hole(rng)
        end = first + size(rng, at)
        gaps.append(f"{first}-{end - 1}\n")
    return "".join(gaps)


def seconds(gaps, *options):
    before = resource.getrusage(resource.RUSAGE_CHILDREN).ru_utime
    subprocess.run(
        [os.environ["PROGRAM"], "--slots=1000000", "--next-block=1000000", "--incoming=0", *options],
        input=gaps, stdout=subprocess.DEVNULL, text=True, check=True, timeout=60,
    )
    return resource.getrusage(resource.RUSAGE_CHILDREN).ru_utime - before


SMALL_PASS = (
    listed(200, lambda rng: rng.randint(1, 30), lambda _, at: 300 if at == 199 else 1),
    "--message-bytes=80", "--capacity=1000", "--bridge=30",
)
LARGEST = "--message-bytes=255", "--messages=8"


def check(name, gaps, *options):
    for attempt in range(3):  # A busy machine can spoil a timing.
        unit = seconds(*SMALL_PASS) if attempt else first_unit
        ratio = seconds(gaps, *options) / unit
        if ratio <= MAX_RATIO:
            return
    raise AssertionError(f"the pass of {name} took {ratio:.1f} times as long as the small one")


first_unit = seconds(*SMALL_PASS)
check(
    "single blocks",
    listed(5_000, lambda rng: rng.randint(1, 14),
           lambda rng, at: 2_000 if at == 4_999 else 100 if at % 1_000 == 0 else rng.randint(1, 1)),
    *LARGEST, "--capacity=12500",
)

# A search is slowest when nearly every amount of space has a draft of its own. That takes gaps
# which suit both kinds of entry, and a last one long enough that no draft can be ruled out early.
check(
    "evenly spaced gaps",
    listed(5_000, lambda _: 6, lambda rng, at: 2_000 if at == 4_999 else rng.randint(1, 3)),
    *LARGEST, "--capacity=28000",
)
check(
    "long gaps close together",
    listed(5_000, lambda rng: rng.randint(17, 60) if rng.random() < 0.1 else 1,
           lambda _, at: 50_000 if at == 4_999 else 20),
    *LARGEST, "--capacity=74000", "--bridge=4",
)

# This is searched exactly with one message, and then again with two.
check("just too many drafts to be exact", *SMALL_PASS, "--messages=2")
