#!/usr/bin/env python3
"""Ends the built game in a shell, and checks that it leaves the terminal as it found it."""
import contextlib
import os
import re
import resource
import signal
import termios
import time

from harness import PATIENCE, Game, output_of


def wait_for_end(game, job):
    """Also reads all that the job wrote."""
    deadline = time.monotonic() + PATIENCE
    with contextlib.suppress(ProcessLookupError):
        while True:
            os.kill(job, 0)
            assert time.monotonic() < deadline, f"it didn't end:\n{game.screen()}"
            game.watch(0.01)
    game.press("echo ended $((6 * 7))\n", until="ended 42")


def check_screen(output):
    """This shell writes no control sequence, so the game has written any that's on its screen."""
    shell_screen = re.sub(rb"(?s)\x1b\[\?1049h.*?\x1b\[\?1049l", b"", output)
    assert b"\x1b" not in shell_screen, shell_screen[:500]

    # The cursor is shown, lines wrap, and every other mode that the game touched is off.
    modes = dict(re.findall(rb"\x1b\[\?(\d+)([hl])", output))
    assert {mode for mode, state in modes.items() if state == b"h"} == {b"25", b"7"}, modes


def suspend(game):
    game.press("\x1a", until="Stopped")


def suspend_in_dialog(game):
    game.press("t12", until="Teleport to")
    suspend(game)


def suspend_in_survey(game):
    game.press("t10t\r", until=r"(?s)pace 10,000,000,000,000.*Surveying")
    suspend(game)


def send_to_background(game):
    """It stops again there, since it can't have the terminal."""
    suspend(game)
    game.press("bg; wait %1; echo waited $((6 * 7))\n", until="waited 42")


def resume(game):
    suspend(game)
    game.cells.clear()
    game.press("fg\n", until="pace 500 ")


def stop_from_outside(game):
    os.kill(os.tcgetpgrp(game.terminal), signal.SIGSTOP)
    game.press("", until="Stopped")


# The game may inherit these as ignored, and SIGQUIT would leave a core.
for caught in (signal.SIGINT, signal.SIGQUIT):
    signal.signal(caught, signal.SIG_DFL)
resource.setrlimit(resource.RLIMIT_CORE, (0, 0))

for caught in (signal.SIGTERM, signal.SIGHUP, signal.SIGINT, signal.SIGQUIT):
    for prepare, pace in [
        (lambda game: None, "500"),
        (suspend, "500"),
        (suspend_in_dialog, "500"),
        (suspend_in_survey, "10,000,000,000,000"),
        (send_to_background, "500"),
        (resume, "500"),
        (stop_from_outside, "500"),
    ]:
        print(caught.name, prepare.__name__)
        with Game("my.hike", in_shell=True) as game:
            job = os.tcgetpgrp(game.terminal)
            game.teleport(500)
            prepare(game)
            settings, is_stopped = game.first_settings, os.tcgetpgrp(game.terminal) != job
            if is_stopped:
                # The terminal is the shell's now, so its own changes have to stay.
                game.press("stty erase ^B; echo set $((6 * 7))\n", until="set 42")
                settings = termios.tcgetattr(game.terminal)

            # With no file, only a save as it ends can keep the hike.
            os.remove("my.hike")
            os.kill(job, caught)
            if is_stopped:
                os.kill(job, signal.SIGCONT)  # as `kill %1` does
            wait_for_end(game, job)
            check_screen(game.output)
            assert termios.tcgetattr(game.terminal) == settings

        journal = output_of("journal --hike my.hike")
        assert journal.startswith(f"pace {pace}\n"), journal
        os.remove("my.hike")
