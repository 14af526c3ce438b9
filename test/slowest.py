#!/usr/bin/env python3
"""Times the slowest kinds of real pass."""
from timing import LARGEST, check, listed

# A search is slowest when nearly every amount of space has a draft of its own. That takes gaps
# which suit both kinds of entry, and a last one long enough that no draft can be ruled out early.
check(
    "evenly spaced gaps",
    listed(5_000, lambda _: 6, lambda rng, at: 2_000 if at == 4_999 else rng.randint(1, 3)),
    *LARGEST, "--capacity=28000",
)
check(
    "long gaps close together",
    listed(5_000, lambda rng: rng.randint(17, 60) if rng.random() < 0.1 else 1,
           lambda _, at: 50_000 if at == 4_999 else 20),
    *LARGEST, "--capacity=74000", "--bridge=4",
)
