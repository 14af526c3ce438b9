#!/usr/bin/env python3
"""Checks that 5,000 gaps, of steady interference and longer dropouts, get within 2% of a simple
plan: a range for each dropout, and one over as many steady gaps as the capacity allows."""
import os
import subprocess


def every(period, size, count, first=0):
    return [(first + period * at, first + period * at + size) for at in range(count)]


def requested(gaps, *options):
    output = subprocess.run(
        [os.environ["PROGRAM"], "--slots=1000000", "--next-block=1000000", "--message-bytes=255",
         *options],
        input="".join(f"{first}-{end - 1}\n" for first, end in gaps),
        stdout=subprocess.PIPE, text=True, check=True, timeout=60,
    ).stdout
    return int(output.splitlines()[-2].split()[3].split("/")[0])


for gaps, messages, capacity, would_fit in [
    (every(64, 48, 4_750) + every(2_000, 880, 250, first=310_000), 8, 300_000, 280_000),
    (every(12, 11, 4_999) + [(70_000, 120_000)], 1, 59_900, 59_075),
    (every(6, 4, 4_928) + every(574, 287, 72, first=32_566), 4, 29_534, 26_578),
]:
    mirrored = [(1_000_000 - end, 1_000_000 - first) for first, end in gaps]
    for listed in gaps, mirrored:
        for incoming in 1_000_000, 0:
            found = requested(
                listed, f"--incoming={incoming}", f"--messages={messages}", f"--capacity={capacity}"
            )
            assert 100 * found >= 98 * would_fit, f"{found} blocks, where {would_fit} would fit"
