#!/usr/bin/env python3
"""Checks that a request is ready in time when a long outage follows 20,000 short gaps, everything
is at risk, and the pass can carry the outage and only some of the rest."""
from harness import drawn_gaps, run

OUTAGE = 1_000_000

gaps = drawn_gaps(
    20_000,
    hole=lambda rng, _: 500 if rng.random() < 0.005 else rng.randint(1, 2),
    size=lambda rng, _: rng.randint(1, 3),
)
first = gaps[-1].stop + 100
gaps.append(range(first, first + OUTAGE))

output = run(gaps, slots=2_000_000, incoming=2_000_000, capacity=OUTAGE + 30_000, timeout=120)
assert output.new.at_risk_requested > OUTAGE > output.old.at_risk_requested
