#!/usr/bin/env python3
"""Times the slowest kinds of real pass. Machines differ, so the time that's allowed is measured on
this one."""
import os
import random
import resource
import subprocess
import time


def listed(count, hole, size):
    rng, gaps, end = random.Random(1), [], 0
    for at in range(count):
        first = end + hole(rng)
        end = first + size(rng, at)
        gaps.append(f"{first}-{end - 1}\n")
    return "".join(gaps)


def seconds(gaps, *options):
    before = resource.getrusage(resource.RUSAGE_CHILDREN).ru_utime
    subprocess.run(
        [os.environ["PROGRAM"], "--slots=1000000", "--next-block=1000000", "--incoming=0", *options],
        input=gaps, stdout=subprocess.DEVNULL, text=True, check=True, timeout=60,
    )
    return resource.getrusage(resource.RUSAGE_CHILDREN).ru_utime - before


SMALL_PASS = (
    listed(200, lambda rng: rng.randint(1, 30), lambda _, at: 300 if at == 199 else 1),
    "--message-bytes=80", "--capacity=1000", "--bridge=30",
)
LARGEST = "--message-bytes=255", "--messages=8"


def allowed_seconds():
    """Half of what the first pass below once took. That was 17 times as long as this loop, or 4.4
    times as long as the small pass where other programs competed for the processor's cache."""
    start = time.process_time()
    sum(number * number % 7 for number in range(20_000_000))
    return max(8.5 * (time.process_time() - start), 2.2 * seconds(*SMALL_PASS))


def check(name, gaps, *options):
    for attempt in range(3):  # A busy machine can spoil a timing.
        allowed = allowed_seconds() if attempt else first_allowed
        taken = seconds(gaps, *options)
        if taken <= allowed:
            return
    raise AssertionError(f"the pass of {name} took {taken:.1f} s, where {allowed:.1f} are allowed")


first_allowed = allowed_seconds()
check(
    "single blocks",
    listed(5_000, lambda rng: rng.randint(1, 14),
           lambda rng, at: 2_000 if at == 4_999 else 100 if at % 1_000 == 0 else rng.randint(1, 1)),
    *LARGEST, "--capacity=12500",
)

# A search is slowest when nearly every amount of space has a draft of its own. That takes gaps
# which suit both kinds of entry, and a last one long enough that no draft can be ruled out early.
check(
    "evenly spaced gaps",
    listed(5_000, lambda _: 6, lambda rng, at: 2_000 if at == 4_999 else rng.randint(1, 3)),
    *LARGEST, "--capacity=28000",
)
check(
    "long gaps close together",
    listed(5_000, lambda rng: rng.randint(17, 60) if rng.random() < 0.1 else 1,
           lambda _, at: 50_000 if at == 4_999 else 20),
    *LARGEST, "--capacity=74000", "--bridge=4",
)

# The gaps that can wait are searched twice, since the first search resends too much of the rest.
check(
    "older gaps at risk",
    "".join(f"{12 * at + at * at % 11}\n" for at in range(4_999)) + "100000-101999\n",
    *LARGEST, "--capacity=14000", "--incoming=20000",
)

# This is searched exactly with one message, and then again with two.
check("just too many drafts to be exact", *SMALL_PASS, "--messages=2")
