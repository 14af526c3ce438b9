"""Times a pass. Machines differ, so the time that's allowed is measured on this one."""
import os
import random
import resource
import subprocess
import time


def listed(count, hole, size):
    rng, gaps, end = random.Random(1), [], 0
    for at in range(count):
        first = end + hole(rng)
        end = first + size(rng, at)
        gaps.append(f"{first}-{end - 1}\n")
    return "".join(gaps)


def seconds(gaps, *options):
    before = resource.getrusage(resource.RUSAGE_CHILDREN).ru_utime
    subprocess.run(
        [os.environ["PROGRAM"], "--slots=1000000", "--next-block=1000000", "--incoming=0", *options],
        input=gaps, stdout=subprocess.DEVNULL, text=True, check=True, timeout=60,
    )
    return resource.getrusage(resource.RUSAGE_CHILDREN).ru_utime - before


SMALL_PASS = (
    listed(200, lambda rng: rng.randint(1, 30), lambda _, at: 300 if at == 199 else 1),
    "--message-bytes=80", "--capacity=1000", "--bridge=30",
)
LARGEST = "--message-bytes=255", "--messages=8"


def allowed_seconds():
    """Half of what the first pass in crowded.py once took. That was 17 times as long as this loop, or 4.4
    times as long as the small pass where other programs competed for the processor's cache."""
    start = time.process_time()
    sum(number * number % 7 for number in range(20_000_000))
    return max(8.5 * (time.process_time() - start), 2.2 * seconds(*SMALL_PASS))


def check(name, gaps, *options):
    for attempt in range(3):  # A busy machine can spoil a timing.
        allowed = allowed_seconds() if attempt else first_allowed
        taken = seconds(gaps, *options)
        if taken <= allowed:
            return
    raise AssertionError(f"the pass of {name} took {taken:.1f} s, where {allowed:.1f} are allowed")


first_allowed = allowed_seconds()
