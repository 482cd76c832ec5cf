#!/usr/bin/env python3
"""Checks the built program's digits against other sources, and what a long jump costs."""
import os
import shutil
import time

from harness import digits, on_cores


def machin_digits(count):
    def arctangent_of_inverse(x):
        total, power, n = 0, (1 << 4 * count + 64) // x, 1
        while power:
            total += power // n if n % 4 == 1 else -(power // n)
            power //= x * x
            n += 2
        return total

    return f"{16 * arctangent_of_inverse(5) - 4 * arctangent_of_inverse(239):X}"[:count]


assert digits(0, 10_000) == machin_digits(10_000)

# From the table in Bailey, Borwein and Plouffe's paper of 1997.
assert digits(10**6, 14) == "26C65E52CB4593"

began = time.monotonic()
jump = digits(10**7, 48)
assert time.monotonic() - began < 10, "ten million paces should take seconds"
assert jump.startswith("17AF5863EFED8D")

# A place has the same height on any number of cores, and from any start.
heights = digits(2_000_000, 48)
assert digits(2_000_000, 48, env=on_cores(1)) == heights
for back in (1, 17, 50):
    assert digits(2_000_000 - back, 48 + back)[back:] == heights

# One wide survey gives the heights that narrow ones do.
walk = digits(10**7, 2000)
assert len(walk) == 2000 and walk.startswith(jump)
for ahead in (1001, 1990):
    assert digits(10**7 + ahead, 10) == walk[ahead : ahead + 10]

# The sieve changes its stride between the two paces of each pair.
for pace in (2**19, 2**27):
    assert digits(pace, 33)[1:] == digits(pace + 1, 32)

# A comma marks thousands, and a point marks a fraction.
assert digits("1,500k", 12) == "7FA0BBC82E68"
assert digits("+999,999", 12) == "626C65E52CB4"
assert digits("00.5k", 12) == "486AF7C72E99"

# A hike gives the same heights, whether it has all, some or none of them.
hike = "--hike my.hike"
assert digits(1441, 3, hike) == "E1F"
assert digits("+1,400", 120, hike) == machin_digits(1520)[1400:]
for _ in range(2):
    assert digits("10m", 14, hike) == "17AF5863EFED8D"
    assert digits(0, 10_000, hike) == machin_digits(10_000)


def work_for(*walks):
    """Seconds of computing, on a copy of long.hike. A busy disk or machine adds little to those."""
    shutil.copy("long.hike", "copy.hike")
    began = os.times().children_user
    for pace, count in walks:
        digits(pace, count, "--hike copy.hike", env=on_cores(1))
    return os.times().children_user - began


# Known ground at the end of a walk doesn't slow the fog before it.
digits(20_000, 1_000_000, "--hike long.hike")
at_once, fog_first = work_for((0, 1_020_000)), work_for((0, 20_000), (0, 1_020_000))
assert at_once < 2 * fog_first + 0.2, f"it took {at_once:.2f} s, against {fog_first:.2f} s"
