"""Checks that a pass is planned quickly enough for this machine.

A real pass has a minute, even on a slow machine. A fast one would still meet that if the planner
became several times slower, so the time that's allowed here is a multiple of two yardsticks."""
import resource
import time

from harness import drawn_gaps, run

# With one message, this is about the most work that an exact search is given.
SMALL_GAPS = drawn_gaps(
    200, hole=lambda rng, _: rng.randint(1, 30), size=lambda _, at: 300 if at == 199 else 1
)
SMALL_OPTIONS = dict(message_bytes=80, capacity=1_000, bridge=30)


def seconds(gaps, **options):
    before = resource.getrusage(resource.RUSAGE_CHILDREN).ru_utime
    run(gaps, **options)
    return resource.getrusage(resource.RUSAGE_CHILDREN).ru_utime - before


def loop_seconds():
    start = time.process_time()
    sum(number * number % 7 for number in range(20_000_000))
    return time.process_time() - start


def allowed_seconds():
    """The loop measures the processor's speed. The small pass mostly waits on memory, so it shows
    when other programs compete for the cache. The factors give the slowest passes a little room,
    but not enough to take twice as long."""
    return max(8.5 * loop_seconds(), 2.2 * seconds(SMALL_GAPS, **SMALL_OPTIONS))


def check_speed(name, gaps, **options):
    for attempt in range(3):  # A busy machine can spoil a timing.
        allowed = allowed_seconds() if attempt else first_allowed
        taken = seconds(gaps, **options)
        if taken <= allowed:
            return
    raise AssertionError(f"the pass of {name} took {taken:.1f} s, where {allowed:.1f} are allowed")


first_allowed = allowed_seconds()
