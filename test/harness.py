"""What the scripts share: drawing gaps, running the built program and reading its output.

A gap is a Python range of block numbers."""
import os
import random
import subprocess
from typing import NamedTuple


def drawn_gaps(count, hole, size):
    """Returns the same gaps on every run. `hole` and `size` are given a random generator and the
    gap's position, and return how many good blocks come before it, and how many it has."""
    rng, gaps, end = random.Random(1), [], 0
    for at in range(count):
        first = end + hole(rng, at)
        end = first + size(rng, at)
        gaps.append(range(first, end))
    return gaps


def burst_hole(rng, _at):
    """Puts the gaps in bursts of about ten."""
    return 500 if rng.random() < 0.1 else rng.randint(1, 12)


def singles_then_outage(count):
    """Single blocks that are about twelve apart, and then an outage of 2,000."""
    blocks = (12 * at + at * at % 11 for at in range(count))
    return [range(block, block + 1) for block in blocks] + [range(100_000, 102_000)]


def spelled(gap):
    return f"{gap[0]}-{gap[-1]}"


class Row(NamedTuple):
    """An encoder's row of the comparison."""
    bytes: int
    resent: int
    requested: int
    at_risk_requested: int
    at_risk_coverage: str

    @classmethod
    def parse(cls, line):
        _encoder, size, resent, requested, _coverage, at_risk, at_risk_coverage = line.split()
        counts = (int(share.partition("/")[0]) for share in (requested, at_risk))
        return cls(int(size), int(resent), *counts, at_risk_coverage)

    def score(self):
        """More is better, and a block at risk outweighs any number of others."""
        return self.at_risk_requested, self.requested


class Output:
    """`lines` are those before the comparison, and `new` and `old` are its rows."""

    def __init__(self, text):
        self.lines, comparison = (part.splitlines() for part in text.split("\n\n"))
        _heading, new, old = comparison
        self.new, self.old = Row.parse(new), Row.parse(old)

    def values(self, word):
        return [line.split()[1] for line in self.lines if line.startswith(f"{word} ")]

    def messages(self):
        return [bytes.fromhex(value) for value in self.values("message")]

    def blocks(self, word):
        spans = (value.split("-") for value in self.values(word))
        return [block for ends in spans for block in range(int(ends[0]), int(ends[-1]) + 1)]


def run(gaps, *, slots=1_000_000, incoming=0, message_bytes=255, timeout=60, **options):
    """Each keyword but `timeout` is an option. By default the recorder has just filled, so it holds
    every block from 0, and the program gets the minute that a real pass allows."""
    options = {
        "slots": slots, "next_block": slots, "incoming": incoming, "message_bytes": message_bytes,
        **options,
    }
    arguments = [f"--{name.replace('_', '-')}={value}" for name, value in options.items()]
    return Output(subprocess.run(
        [os.environ["PROGRAM"], *arguments], input="".join(f"{spelled(gap)}\n" for gap in gaps),
        stdout=subprocess.PIPE, text=True, check=True, timeout=timeout,
    ).stdout)


def check_within_2_percent(row, would_fit):
    assert 100 * row.requested >= 98 * would_fit, (
        f"{row.requested} blocks, where {would_fit} would fit"
    )
