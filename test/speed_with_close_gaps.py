#!/usr/bin/env python3
"""Times real passes of gaps that are close together, which are the slowest kind.

A search is slowest when nearly every amount of space has a draft of its own. That takes gaps which
suit both kinds of entry, and a last one long enough that no draft can be ruled out early."""
from harness import drawn_gaps
from timing import check_speed

check_speed(
    "evenly spaced gaps",
    drawn_gaps(
        5_000,
        hole=lambda _, at: 6,
        size=lambda rng, at: 2_000 if at == 4_999 else rng.randint(1, 3),
    ),
    messages=8, capacity=28_000,
)
check_speed(
    "long gaps close together",
    drawn_gaps(
        5_000,
        hole=lambda rng, _: rng.randint(17, 60) if rng.random() < 0.1 else 1,
        size=lambda _, at: 50_000 if at == 4_999 else 20,
    ),
    messages=8, capacity=74_000, bridge=4,
)
