#!/usr/bin/env python3
"""Checks that the largest real pass, of 5,000 gaps with eight messages of 255 bytes, is planned
within a minute, and saves more than one message or the old encoder would."""
from harness import burst_hole, drawn_gaps, run

CAPACITY = 20_000

gaps = drawn_gaps(5_000, burst_hole, lambda rng, _: rng.randint(1, 8))
end = gaps[-1].stop
options = dict(slots=end, incoming=end // 2, capacity=CAPACITY)

output = run(gaps, messages=8, **options)
sizes = [len(message) for message in output.messages()]
assert len(sizes) == 8 and max(sizes) <= 255 and sum(sizes) == output.new.bytes
assert output.new.requested + output.new.resent <= CAPACITY
assert output.new.score() > output.old.score()
assert output.new.score() > run(gaps, messages=1, **options).new.score()
