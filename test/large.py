#!/usr/bin/env python3
"""Runs the built program on the largest recorder and message, with 20,000 gaps around the
recorder's end, and checks its report against a separate reading of the message."""
import os
import random
import subprocess

SLOTS = 2**24 - 1
OLDEST = 3 * SLOTS - 5_000
INCOMING = 12_000
CAPACITY = 20_000


def random_gaps():
    rng = random.Random(1)
    first = OLDEST - 1_000
    for _ in range(20_000):
        end = first + rng.choice([1, 1, 2, 5, 60])
        yield range(first, end)
        first = end + rng.choice([1, 2, 3, 9, 40])


def replayed_slots(message):
    assert message[0] == ord("R") and message[1] == len(message)
    rest = message[2:]
    while rest:
        kind = rest[0]
        slot, count = int.from_bytes(rest[1:4], "big"), int.from_bytes(rest[4:7], "big")
        size = {1: 7, 2: 7 + (count + 7) // 8}[kind]
        bits = "1" * count if kind == 1 else "".join(f"{byte:08b}" for byte in rest[7:size])
        yield from ((slot + at) % SLOTS for at in range(count) if bits[at] == "1")
        rest = rest[size:]


gaps = list(random_gaps())
output = subprocess.run(
    [os.environ["PROGRAM"], f"--slots={SLOTS}", f"--next-block={OLDEST + SLOTS}",
     f"--incoming={INCOMING}", "--message-bytes=255", f"--capacity={CAPACITY}"],
    input="".join(f"{gap[0]}-{gap[-1]}\n" for gap in gaps),
    stdout=subprocess.PIPE, text=True, check=True,
).stdout
lines = [line.split() for line in output.splitlines() if line]


def row(word):
    return next(line for line in lines if line[0] == word)


def listed(word):
    spans = [line[1].split("-") for line in lines if line[0] == word]
    return [block for ends in spans for block in range(int(ends[0]), int(ends[-1]) + 1)]


def score(encoder):
    return tuple(int(row(encoder)[column].split("/")[0]) for column in (5, 3))


missing = [block for gap in gaps for block in gap]
assert sorted(listed("requested") + listed("deferred") + listed("overwritten")) == missing
assert listed("overwritten") == [block for block in missing if block < OLDEST]

message = bytes.fromhex(row("message")[1])
sent = [OLDEST + (slot - OLDEST) % SLOTS for slot in replayed_slots(message)]
assert len(message) <= 255 and len(sent) <= CAPACITY
assert sent == sorted(listed("requested") + listed("resent"))
assert not set(listed("resent")) & set(missing)

at_risk = [block for block in listed("requested") if block < OLDEST + INCOMING]
assert score("new") == (len(at_risk), len(listed("requested")))
assert score("new") > score("old")
