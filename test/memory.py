#!/usr/bin/env python3
"""Checks that a jump takes hardly any memory, however far it goes and however long the hike."""
import os
import subprocess
import sys
import time

from harness import Game, digits, on_cores, start

# Each core has buffers of its own, so the limits are for at most four, as a Game has.
FOUR_CORES = on_cores(4)

if not os.path.exists("/proc/self/status"):
    with open(os.environ["SKIP_FILE"], "w") as reason:
        reason.write("it reads a process's memory from /proc")
    sys.exit(0)


def peak_kb(process):
    """Is 0 once it has ended. The peak that `wait4` gives would include Python's own memory."""
    with open(f"/proc/{process.pid}/status") as status:
        return sum(int(line.split()[1]) for line in status if line.startswith("VmHWM:"))


def command_kb(arguments):
    with start(arguments, stdout=subprocess.DEVNULL, env=FOUR_CORES) as process:
        peak = 0
        while process.poll() is None:
            peak = max(peak, peak_kb(process))
            time.sleep(0.0005)
    assert process.returncode == 0
    return peak


def check(load, used_kb, limit_kb):
    print(f"{load}: {used_kb} KB")
    assert 0 < used_kb <= limit_kb, f"{load} took {used_kb} KB, and may take {limit_kb}"


# A quick command may end between two readings, so it's run several times.
for arguments, runs, limit_kb in [
    ("look 10m", 5, 4500),
    ("digits 10m -n 8000", 1, 5500),
    ("digits 0 -n 30000", 2, 5500),
    ("look 140m", 1, 4500),
]:
    check(arguments, max(command_kb(arguments) for _ in range(runs)), limit_kb)

with Game("new.hike") as game:
    # The bee is at pace 13,983,815, and its emblem shows once the fog has lifted.
    game.press("t13983815\r", until="-=8>")
    check("a jump of 14 million in the game", peak_kb(game.process), 5500)
    for pace in range(1000, 401_000, 1000):
        game.teleport(pace)
    # The allocator keeps about 1 MB of the buffers that surveys of so many sizes have used.
    check("400 teleports", peak_kb(game.process), 6500)
    game.press("t10t\r", until="0%")
    game.press("j", until="Journal")
    check("setting out for the last pace", peak_kb(game.process), 15_000)

digits(0, 100_000, "--hike one.hike")
for stretch in range(2000):
    digits(stretch * 200, 50, "--hike many.hike")

for hike in ("one.hike", "many.hike"):
    # Other scripts are running too, so the quickest of a few tries is the one that counts.
    seconds = []
    for _ in range(5):
        began = time.monotonic()
        with Game(hike) as game:
            game.press("", until="pace 0   height 3")
            seconds.append(time.monotonic() - began)
    assert min(seconds) < 0.5, f"{hike} took {seconds} to open"

    with Game(hike) as game:
        game.teleport(10_000_000)
        game.rest(2)
        check(f"a jump of 10 million in {hike}, and its save", peak_kb(game.process), 5500)
    for arguments in ("look 11m", "digits 12m"):
        check(f"{arguments} in {hike}", command_kb(f"{arguments} --hike {hike}"), 5500)

# This walk is held up by its reader, so that it can be measured though it needs no survey.
with start("digits 0 -n 100000 --hike one.hike", bufsize=0, env=FOUR_CORES) as walk:
    walk.stdout.read(1)
    check("a long walk over known ground", peak_kb(walk), 4500)
    assert len(walk.stdout.read()) == 100_000

# So is this peek, whose line is far longer than the memory that it may take.
with start("digits 0 -n 20000000 --known --hike many.hike", env=FOUR_CORES) as peek:
    peek.stdout.read(19_000_000)
    check("a long peek", peak_kb(peek), 4500)
    assert len(peek.stdout.read()) == 1_000_001
