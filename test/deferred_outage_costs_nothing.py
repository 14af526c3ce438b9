#!/usr/bin/env python3
"""Checks that with --defer-over, an outage of 50,000 blocks among 5,000 short gaps is deferred, and
the pass gets the messages that it would without the outage."""
from harness import burst_hole, drawn_gaps, run, spelled

gaps = drawn_gaps(5_001, burst_hole, lambda rng, at: 50_000 if at == 2_500 else rng.randint(1, 8))
outage = gaps[2_500]
options = dict(slots=gaps[-1].stop, incoming=5_000, messages=2, capacity=20_000)

assert f"deferred {spelled(outage)}" not in run(gaps, **options).lines

lines = run(gaps, defer_over=1_000, **options).lines
lines.remove(f"deferred {spelled(outage)}")
assert lines == run([gap for gap in gaps if gap != outage], **options).lines
