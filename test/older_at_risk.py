#!/usr/bin/env python3
"""Checks that when only the older of many single blocks are at risk, saving them leaves capacity for
a later outage. What would fit is a bitmap in each message but the last, a range over the other
blocks at risk, and a range for the outage."""
import os
import subprocess

for singles, incoming, messages, message_bytes, capacity, would_fit in [
    (4_999, 20_000, 8, 255, 14_000, 3_667),
    (1_999, 10_000, 4, 255, 7_000, 2_833),
    (1_999, 12_000, 8, 128, 9_600, 3_000),
]:
    output = subprocess.run(
        [os.environ["PROGRAM"], "--slots=1000000", "--next-block=1000000", f"--incoming={incoming}",
         f"--messages={messages}", f"--message-bytes={message_bytes}", f"--capacity={capacity}"],
        input="".join(f"{12 * i + i * i % 11}\n" for i in range(singles)) + "100000-101999\n",
        stdout=subprocess.PIPE, text=True, check=True, timeout=60,
    ).stdout
    row = output.splitlines()[-2].split()
    found = int(row[3].split("/")[0])
    assert row[6] == "100.0%", f"only {row[5]} blocks at risk"
    assert 100 * found >= 98 * would_fit, f"{found} blocks, where {would_fit} would fit"
