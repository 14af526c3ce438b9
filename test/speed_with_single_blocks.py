#!/usr/bin/env python3
"""Times real passes of single blocks, which crowd the search, or are searched more than once."""
from harness import drawn_gaps, singles_then_outage
from timing import SMALL_GAPS, SMALL_OPTIONS, check_speed


def mostly_single(rng, at):
    if at == 4_999:
        return 2_000
    if at % 1_000 == 0:
        return 100

    # This is always 1, but it uses up random numbers. A plain 1 would change every later hole, and
    # so time another list than the one that was found to be slow.
    return rng.randint(1, 1)


check_speed(
    "single blocks",
    drawn_gaps(5_000, hole=lambda rng, _: rng.randint(1, 14), size=mostly_single),
    messages=8, capacity=12_500,
)

# The gaps that can wait are searched twice, since the first search resends too much of the rest.
check_speed(
    "older gaps at risk", singles_then_outage(4_999), messages=8, capacity=14_000, incoming=20_000
)

# This is searched exactly with one message, and then again with two.
check_speed("just too many drafts to be exact", SMALL_GAPS, messages=2, **SMALL_OPTIONS)
