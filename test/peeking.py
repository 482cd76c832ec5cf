#!/usr/bin/env python3
"""Peeks with the built program at hikes that are in use, and checks that they're undisturbed."""
import os
import subprocess

from harness import LONG_WALK, PATIENCE, Game, digits, output_of, run, start


def files():
    stats = {name: os.stat(name) for name in os.listdir()}
    return {name: (stat.st_ino, stat.st_size, stat.st_ctime_ns) for name, stat in stats.items()}


# Not even the usual file's folder is made.
for variable in ("XDG_STATE_HOME", "HOME"):
    for command in ("look 0", "digits 0"):
        refused = run(f"{command} --known", env={variable: os.getcwd()})
        assert (refused.returncode, refused.stdout) == (3, "")
assert files() == {}

# A survey this far out would take hours.
output_of("digits 0 --hike my.hike")
before = files()
fog = run("digits 9t -n 10000000 --known --hike my.hike")
assert (fog.returncode, fog.stdout) == (4, "?" * 10_000_000 + "\n")
assert "[?]" in output_of("look 10t --known --hike my.hike")
assert files() == before

# A peek at the whole trail is held up by its reader, while a game starts, saves and ends.
with start("digits 0 -n 10000000000001 --known --hike my.hike") as peek:
    assert peek.stdout.read(4) == b"3243"
    with Game("my.hike") as game:
        game.teleport(1440)
        postcard = output_of("look 1440")
        for _ in range(10 * PATIENCE):
            if output_of("look +0 --known --hike my.hike") == postcard:
                break
            game.rest(0.1)
        else:
            raise AssertionError("no peek showed where the hiker stands")
        game.press("lq", until="")
        assert game.wait_for_exit() == (0, "")
    assert output_of("digits +0 -n 3 --known --hike my.hike") == "E1F\n"

# A long walk saves all the time. No peek finds its file missing or damaged, or loses ground that an
# earlier one had, and the walk isn't stopped.
pi = digits(0, 30_000)
with start(f"{LONG_WALK} --hike my.hike", stdout=subprocess.DEVNULL) as walk:
    had = 0
    for _ in range(200):
        peek = run("digits 0 -n 30000 --known --hike my.hike")
        line = peek.stdout
        assert peek.returncode == (4 if "?" in line else 0) and len(line) == 30_001, peek
        assert all(shown in (height, "?") for shown, height in zip(line, pi))
        assert 30_000 - line.count("?") >= had
        had = 30_000 - line.count("?")
    assert walk.poll() is None
