#!/usr/bin/env python3
"""Checks the built program's saves against a full disk, other programs and rival runs."""
import contextlib
import os
import pathlib
import resource

from harness import PATIENCE, Game, check, limit_files, output_of, run, saved_pace, start


@check
def the_game_goes_on_with_no_room_and_catches_up():
    with Game("my.hike") as game:
        resource.prlimit(game.process.pid, *limit_files(10))
        game.press("t700\r", until="\nNot saved")
        assert saved_pace("my.hike") == 0
        resource.prlimit(game.process.pid, *limit_files(resource.RLIM_INFINITY))
        game.press("", until=r"(?s)\A(?!.*Not saved).*quit")
        assert saved_pace("my.hike") == 700

        resource.prlimit(game.process.pid, *limit_files(10))
        game.press("lq", until="")
        code, errors = game.wait_for_exit()
        assert code == 3 and "not saved" in errors and "my.hike" in errors, (code, errors)
    assert saved_pace("my.hike") == 700


@check
def lost_output_keeps_its_exit_code_when_a_save_fails_too():
    output_of("digits 0 --hike my.hike")
    last_good = pathlib.Path("my.hike").read_bytes()
    no_room = lambda: resource.setrlimit(*limit_files(10))
    for command in ("look 9000", "digits 9000"):
        with open(os.devnull) as read_only:
            ended = run(f"{command} --hike my.hike", stdout=read_only, preexec_fn=no_room)
        assert ended.returncode == 101 and "not saved" in ended.stderr, ended
    assert pathlib.Path("my.hike").read_bytes() == last_good


@check
def a_command_checks_its_file_as_it_ends():
    # After its first run, this walk needs no survey, and is held up by its reader.
    arguments = "digits 0 -n 200000 --hike my.hike"
    line = output_of(arguments).encode()
    whole = pathlib.Path("my.hike").read_bytes()
    cut_short = lambda name: os.truncate(name, 9)
    for mishap, code, left in [(os.remove, 0, whole), (cut_short, 3, whole[:9])]:
        with start(arguments, bufsize=0) as walk:
            assert walk.stdout.read(1) == b"3"
            mishap("my.hike")
            rest, errors = walk.communicate(timeout=PATIENCE)
        assert (walk.returncode, rest) == (code, line[1:])
        assert (b'not saved: "my.hike"' in errors) == (code == 3), errors
        assert pathlib.Path("my.hike").read_bytes() == left


@check
def each_rival_has_its_turn_or_is_told_that_the_hike_is_in_use():
    pi = output_of("digits 0 -n 3000")

    # Each file is missing the first time, and is there the second. A much shorter walk could meet
    # the limit in README.md, where two runs that start at once both say "in use".
    for attempt in range(20):
        walk = f"digits 0 -n 3000 --hike race{attempt % 10}.hike"
        with contextlib.ExitStack() as running:
            rivals = [running.enter_context(start(walk, text=True)) for _ in range(4)]
            endings = [(*rival.communicate(timeout=PATIENCE), rival.returncode) for rival in rivals]
        assert (pi, "", 0) in endings, endings
        for output, errors, code in endings:
            assert (output, code) == (pi, 0) or (output, code, "in use" in errors) == ("", 3, True)
