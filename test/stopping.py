#!/usr/bin/env python3
"""Stops the built program in each real way, and checks what's left of its hike."""
import contextlib
import os
import pathlib
import random
import resource
import signal
import time

from harness import LONG_WALK, PATIENCE, Game, limit_files, output_of, run, start


def saved_pace(hike):
    return int(output_of(f"journal --hike {hike}").split()[1].replace(",", ""))


def wait_until_free(hike):
    deadline = time.monotonic() + PATIENCE
    while run(f"digits 0 --hike {hike}").returncode != 0:
        assert time.monotonic() < deadline, f"{hike} is still in use"


# Each way of ending saves the very last step.
for code, stop in [
    (0, lambda game: game.press("q", until="")),
    (130, lambda game: game.press("\x03", until="")),
    (-signal.SIGTERM, lambda game: game.process.terminate()),
    (-signal.SIGHUP, lambda game: game.close_terminal()),
]:
    with Game(f"end{code}.hike") as game:
        game.teleport(1440)
        game.press("l", until="found the elf")
        stop(game)
        assert game.wait_for_exit() == (code, "")
    journal = run(f"journal --hike end{code}.hike").stdout
    assert journal == "pace 1,441\nsights 1/11\nelf at pace 1,441\n", (code, journal)

# A shell passes on a second SIGHUP when its terminal closes.
with Game("shell.hike", in_shell=True) as game:
    game.teleport(500)
    game.close_terminal()
    wait_until_free("shell.hike")
    assert saved_pace("shell.hike") == 500

# Ctrl-Z saves first, and the game is drawn again when it's resumed.
with Game("shell.hike", in_shell=True) as game:
    game.press("l\x1a", until="Stopped")
    assert saved_pace("shell.hike") == 501
    assert "in use" in run("look 0 --hike shell.hike").stderr
    game.cells.clear()
    game.press("fg\n", until="pace 501")
    game.press("l", until="pace 502")

# This survey would take hours, and is started over.
with Game("far.hike") as game:
    game.press("t10t\r", until="pace 10,000,000,000,000")
    game.rest(2)
    game.process.kill()
with Game("far.hike") as game:
    game.press("", until=r"(?s)pace 10,000,000,000,000   height unknown.*Surveying")
    game.press("b", until="pace 0   height 3")

# The game goes on while there's no room, and catches up once there is.
with Game("full.hike") as game:
    resource.prlimit(game.process.pid, *limit_files(10))
    game.press("t700\r", until="\nNot saved")
    assert saved_pace("full.hike") == 0
    resource.prlimit(game.process.pid, *limit_files(resource.RLIM_INFINITY))
    game.press("", until=r"(?s)\A(?!.*Not saved).*quit")
    assert saved_pace("full.hike") == 700

    resource.prlimit(game.process.pid, *limit_files(10))
    game.press("lq", until="")
    code, errors = game.wait_for_exit()
    assert code == 3 and "not saved" in errors and "full.hike" in errors, (code, errors)

# Lost output keeps its own exit code when a save has failed too.
for command in ("look 9000", "digits 9000"):
    with open(os.devnull) as read_only:
        no_room = lambda: resource.setrlimit(*limit_files(10))
        ended = run(f"{command} --hike full.hike", stdout=read_only, preexec_fn=no_room)
    assert ended.returncode == 101 and "not saved" in ended.stderr, ended
assert saved_pace("full.hike") == 700

# A command checks its file as it ends too. This one needs no survey, and is held up by its reader.
line = run("digits 0 -n 200000 --hike read.hike").stdout.encode()
whole = pathlib.Path("read.hike").read_bytes()
cut_short = lambda name: os.truncate(name, 9)
for mishap, code, left in [(os.remove, 0, whole), (cut_short, 3, whole[:9])]:
    with start("digits 0 -n 200000 --hike read.hike", bufsize=0) as walk:
        assert walk.stdout.read(1) == b"3"
        mishap("read.hike")
        rest, errors = walk.communicate(timeout=PATIENCE)
    assert (walk.returncode, rest) == (code, line[1:])
    assert (b'not saved: "read.hike"' in errors) == (code == 3), errors
    assert pathlib.Path("read.hike").read_bytes() == left

# A long walk saves all the time. Nothing can take its hike between two saves, and a kill at any
# moment leaves it sound and free.
pi = run("digits 0 -n 3000").stdout
chance = random.Random(1)
for attempt in range(20):
    with start(f"{LONG_WALK} --hike walk.hike") as walk:
        assert walk.stdout.read(1) == b"3"
        for _ in range(chance.randrange(10)):
            assert "in use" in run("digits 0 --hike walk.hike").stderr
            assert saved_pace("walk.hike") == 0
    assert run("digits 0 -n 3000 --hike walk.hike").stdout == pi
    os.remove("walk.hike")

# Of several runs that start at once, each has its turn or is told that the hike is in use.
for attempt in range(20):
    walk = f"digits 0 -n 3000 --hike race{attempt % 10}.hike"
    with contextlib.ExitStack() as running:
        rivals = [running.enter_context(start(walk, text=True)) for _ in range(4)]
        endings = [(*rival.communicate(timeout=PATIENCE), rival.returncode) for rival in rivals]
    assert (pi, "", 0) in endings, endings
    for output, errors, code in endings:
        assert (output, code) == (pi, 0) or (output, code, "in use" in errors) == ("", 3, True)

# The next save clears away what a kill has left.
run("digits 0 --hike walk.hike")
assert all(name.endswith(".hike") for name in os.listdir()), os.listdir()
