#!/usr/bin/env python3
"""Peeks with the built program at hikes that are in use, and checks that they're undisturbed."""
import os
import signal
import subprocess

from game import PATIENCE, PROGRAM, Game


def start(arguments):
    pipes = {"stdout": subprocess.PIPE, "stderr": subprocess.PIPE}
    # If the tests are run in the background, they inherit a SIGINT that's ignored.
    heed_ctrl_c = lambda: signal.signal(signal.SIGINT, signal.SIG_DFL)
    return subprocess.Popen([PROGRAM, *arguments.split()], preexec_fn=heed_ctrl_c, **pipes)


def run(arguments, **options):
    command = [PROGRAM, *arguments.split()]
    ended = subprocess.run(command, capture_output=True, text=True, timeout=PATIENCE, **options)
    return ended.returncode, ended.stdout


def files():
    stats = {name: os.stat(name) for name in os.listdir()}
    return {name: (stat.st_ino, stat.st_size, stat.st_ctime_ns) for name, stat in stats.items()}


# Not even the usual file's folder is made.
for variable in ("XDG_STATE_HOME", "HOME"):
    for command in ("look 0", "digits 0"):
        assert run(f"{command} --known", env={variable: os.getcwd()}) == (3, "")
assert files() == {}

# A survey this far out would take hours.
assert run("digits 0 --hike my.hike")[0] == 0
before = files()
assert run("digits 9t -n 10000000 --known --hike my.hike") == (4, "?" * 10_000_000 + "\n")
assert "[?]" in run("look 10t --known --hike my.hike")[1]
assert files() == before

# A peek at the whole trail is held up by its reader, while a game starts, saves and ends.
with start("digits 0 -n 10000000000001 --known --hike my.hike") as peek:
    try:
        assert peek.stdout.read(4) == b"3243"
        with Game("my.hike") as game:
            game.teleport(1440)
            postcard = run("look 1440")
            for _ in range(10 * PATIENCE):
                if run("look +0 --known --hike my.hike") == postcard:
                    break
                game.rest(0.1)
            else:
                raise AssertionError("no peek showed where the hiker stands")
            game.press("lq", until="")
            assert game.wait_for_exit() == (0, "")
        assert run("digits +0 -n 3 --known --hike my.hike") == (0, "E1F\n")
    finally:
        peek.kill()

# A long walk saves all the time. No peek finds its file missing or damaged, or loses ground that an
# earlier one had, and the walk isn't stopped.
pi = run("digits 0 -n 30000")[1].strip()
command = [PROGRAM, *"digits 0 -n 1000000000 --hike my.hike".split()]
with subprocess.Popen(command, stdout=subprocess.DEVNULL) as walk:
    try:
        had = 0
        for _ in range(200):
            code, line = run("digits 0 -n 30000 --known --hike my.hike")
            assert code == (4 if "?" in line else 0) and len(line) == 30_001, (code, line)
            assert all(shown in (height, "?") for shown, height in zip(line, pi))
            assert 30_000 - line.count("?") >= had
            had = 30_000 - line.count("?")
        assert walk.poll() is None
    finally:
        walk.kill()

# A signal ends a command at once, whether or not it's a peek.
for stop in (signal.SIGINT, signal.SIGTERM):
    for flag in ("", "--known"):
        with start(f"digits 0 -n 1000000000 --hike my.hike {flag}") as walk:
            try:
                assert walk.stdout.read(1) == b"3"
                walk.send_signal(stop)
                assert (walk.wait(PATIENCE), walk.stderr.read()) == (-stop, b"")
            finally:
                walk.kill()
