#!/usr/bin/env python3
"""Ends the built game in a shell, and checks that it leaves the terminal as it found it."""
import contextlib
import os
import re
import time

from game import PATIENCE, Game


def wait_for_end(game, job):
    """Also reads all that the job wrote."""
    deadline = time.monotonic() + PATIENCE
    with contextlib.suppress(ProcessLookupError):
        while True:
            os.kill(job, 0)
            assert time.monotonic() < deadline, f"it didn't end:\n{game.screen()}"
            game.watch(0.01)
    game.press("echo ended $((6 * 7))\n", until="ended 42")


def check_screen(output):
    """This shell writes no control sequence, so the game has written any that's on its screen."""
    shell_screen = re.sub(rb"(?s)\x1b\[\?1049h.*?\x1b\[\?1049l", b"", output)
    assert b"\x1b" not in shell_screen, shell_screen[:500]


with Game("my.hike", in_shell=True) as game:
    job = os.tcgetpgrp(game.terminal)
    game.press("\x1a", until="Stopped")
    game.press("kill %1\n", until="")
    wait_for_end(game, job)
    check_screen(game.output)
