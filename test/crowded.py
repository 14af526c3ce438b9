#!/usr/bin/env python3
"""Times real passes that crowd the search, or are searched more than once."""
from timing import LARGEST, SMALL_PASS, check, listed

check(
    "single blocks",
    listed(5_000, lambda rng: rng.randint(1, 14),
           lambda rng, at: 2_000 if at == 4_999 else 100 if at % 1_000 == 0 else rng.randint(1, 1)),
    *LARGEST, "--capacity=12500",
)

# The gaps that can wait are searched twice, since the first search resends too much of the rest.
check(
    "older gaps at risk",
    "".join(f"{12 * at + at * at % 11}\n" for at in range(4_999)) + "100000-101999\n",
    *LARGEST, "--capacity=14000", "--incoming=20000",
)

# This is searched exactly with one message, and then again with two.
check("just too many drafts to be exact", *SMALL_PASS, "--messages=2")
