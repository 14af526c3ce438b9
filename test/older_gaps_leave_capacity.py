#!/usr/bin/env python3
"""Checks that when only the older of many single blocks are at risk, saving them leaves capacity
for a later outage. What would fit is a bitmap in each message but the last, a range over the other
blocks at risk, and a range for the outage."""
from harness import check_within_2_percent, run, singles_then_outage

for singles, options, would_fit in [
    (4_999, dict(incoming=20_000, messages=8, message_bytes=255, capacity=14_000), 3_667),
    (1_999, dict(incoming=10_000, messages=4, message_bytes=255, capacity=7_000), 2_833),
    (1_999, dict(incoming=12_000, messages=8, message_bytes=128, capacity=9_600), 3_000),
]:
    row = run(singles_then_outage(singles), **options).new
    assert row.at_risk_coverage == "100.0%", f"only {row.at_risk_requested} blocks at risk"
    check_within_2_percent(row, would_fit)
