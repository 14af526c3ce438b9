#!/usr/bin/env python3
"""Checks that 5,000 gaps, of steady interference and longer dropouts, get within 2% of a simple
plan: a range for each dropout, and one over as many steady gaps as the capacity allows."""
from harness import check_within_2_percent, run

SLOTS = 1_000_000


def every(period, size, count, first=0):
    return [range(first + period * at, first + period * at + size) for at in range(count)]


for gaps, messages, capacity, would_fit in [
    (every(64, 48, 4_750) + every(2_000, 880, 250, first=310_000), 8, 300_000, 280_000),
    (every(12, 11, 4_999) + [range(70_000, 120_000)], 1, 59_900, 59_075),
    (every(6, 4, 4_928) + every(574, 287, 72, first=32_566), 4, 29_534, 26_578),
]:
    mirrored = [range(SLOTS - gap.stop, SLOTS - gap.start) for gap in gaps]
    for listed in gaps, mirrored:
        for incoming in SLOTS, 0:
            options = dict(slots=SLOTS, incoming=incoming, messages=messages, capacity=capacity)
            check_within_2_percent(run(listed, **options).new, would_fit)
