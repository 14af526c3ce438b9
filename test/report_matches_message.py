#!/usr/bin/env python3
"""Runs the built program on the largest recorder and message, with 20,000 gaps around the
recorder's end, and checks its report against a separate reading of the message."""
from harness import drawn_gaps, run

SLOTS = 2**24 - 1
OLDEST = 3 * SLOTS - 5_000
INCOMING = 12_000
CAPACITY = 20_000


def replayed_slots(message):
    assert message[0] == ord("R") and message[1] == len(message)
    rest = message[2:]
    while rest:
        kind = rest[0]
        slot, count = int.from_bytes(rest[1:4], "big"), int.from_bytes(rest[4:7], "big")
        size = {1: 7, 2: 7 + (count + 7) // 8}[kind]
        bits = "1" * count if kind == 1 else "".join(f"{byte:08b}" for byte in rest[7:size])
        yield from ((slot + at) % SLOTS for at in range(count) if bits[at] == "1")
        rest = rest[size:]


gaps = drawn_gaps(
    20_000,
    hole=lambda rng, at: OLDEST - 1_000 if at == 0 else rng.choice([1, 2, 3, 9, 40]),
    size=lambda rng, _: rng.choice([1, 1, 2, 5, 60]),
)
output = run(
    gaps, slots=SLOTS, next_block=OLDEST + SLOTS, incoming=INCOMING, capacity=CAPACITY, timeout=None
)
requested, resent, deferred, overwritten = map(
    output.blocks, ["requested", "resent", "deferred", "overwritten"]
)

missing = [block for gap in gaps for block in gap]
assert sorted(requested + deferred + overwritten) == missing
assert overwritten == [block for block in missing if block < OLDEST]

[message] = output.messages()
sent = [OLDEST + (slot - OLDEST) % SLOTS for slot in replayed_slots(message)]
assert len(message) <= 255 and len(sent) <= CAPACITY
assert sent == sorted(requested + resent)
assert not set(resent) & set(missing)

at_risk = [block for block in requested if block < OLDEST + INCOMING]
assert output.new.score() == (len(at_risk), len(requested))
assert output.new.score() > output.old.score()
