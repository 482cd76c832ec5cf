#!/usr/bin/env python3
"""Stops the built program in each real way, and checks what's left of its hike."""
import os
import random
import signal
import time

from harness import LONG_WALK, PATIENCE, Game, check, output_of, run, saved_pace, start


def wait_until_free(hike):
    deadline = time.monotonic() + PATIENCE
    while run(f"digits 0 --hike {hike}").returncode != 0:
        assert time.monotonic() < deadline, f"{hike} is still in use"


@check
def each_way_of_ending_saves_the_very_last_step():
    for code, stop in [
        (0, lambda game: game.press("q", until="")),
        (130, lambda game: game.press("\x03", until="")),
        (-signal.SIGTERM, lambda game: game.process.terminate()),
        (-signal.SIGHUP, lambda game: game.close_terminal()),
    ]:
        with Game(f"end{code}.hike") as game:
            game.teleport(1440)
            game.press("l", until="found the elf")
            stop(game)
            assert game.wait_for_exit() == (code, "")
        journal = output_of(f"journal --hike end{code}.hike")
        assert journal == "pace 1,441\nsights 1/11\nelf at pace 1,441\n", (code, journal)


@check
def closing_a_shell_saves_despite_its_second_sighup():
    with Game("my.hike", in_shell=True) as game:
        game.teleport(500)
        game.close_terminal()
        wait_until_free("my.hike")
        assert saved_pace("my.hike") == 500


@check
def ctrl_z_saves_first_and_fg_draws_the_game_again():
    with Game("my.hike", in_shell=True) as game:
        game.teleport(500)
        game.press("l\x1a", until="Stopped")
        assert saved_pace("my.hike") == 501
        assert "in use" in run("look 0 --hike my.hike").stderr
        game.cells.clear()
        game.press("fg\n", until="pace 501")
        game.press("l", until="pace 502")
    wait_until_free("my.hike")


@check
def a_survey_that_was_killed_starts_over():
    # This one would take hours.
    with Game("my.hike") as game:
        game.press("t10t\r", until="pace 10,000,000,000,000")
        game.rest(2)
        game.process.kill()
    with Game("my.hike") as game:
        game.press("", until=r"(?s)pace 10,000,000,000,000   height unknown.*Surveying")
        game.press("b", until="pace 0   height 3")

        # Leaving the block would kill it, which could leave half a save behind.
        game.press("q", until="")
        assert game.wait_for_exit() == (0, "")


@check
def a_signal_ends_a_walk_or_a_peek_at_once():
    # If the tests are run in the background, they inherit a SIGINT that's ignored.
    heed_ctrl_c = lambda: signal.signal(signal.SIGINT, signal.SIG_DFL)
    for stop in (signal.SIGINT, signal.SIGTERM):
        for flag in ("", "--known"):
            with start(f"{LONG_WALK} --hike my.hike {flag}", preexec_fn=heed_ctrl_c) as walk:
                assert walk.stdout.read(1) == b"3"
                walk.send_signal(stop)
                assert (walk.wait(PATIENCE), walk.stderr.read()) == (-stop, b"")

    # The next save clears away what a signal has left.
    output_of("digits 10m --hike my.hike")


@check
def a_walk_holds_its_hike_until_a_kill_leaves_it_sound_and_free():
    # A long walk saves all the time, and nothing can take its hike between two saves.
    pi = output_of("digits 0 -n 3000")
    chance = random.Random(1)
    for _ in range(20):
        with start(f"{LONG_WALK} --hike my.hike") as walk:
            assert walk.stdout.read(1) == b"3"
            for _ in range(chance.randrange(10)):
                assert "in use" in run("digits 0 --hike my.hike").stderr
                assert saved_pace("my.hike") == 0
        assert output_of("digits 0 -n 3000 --hike my.hike") == pi
        os.remove("my.hike")

    # The next save clears away what a kill has left.
    output_of("digits 0 --hike my.hike")
