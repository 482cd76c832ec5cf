#!/usr/bin/env python3
"""Checks that `digits`, `look` and `journal` end alike when their output can't be written."""
import os
import resource
import signal

from harness import LONG_WALK, PATIENCE, limit_files, run, start


def expect_quiet_end(code, errors):
    """A shell reports SIGPIPE as 141."""
    assert (code, errors) == (-signal.SIGPIPE, ""), (code, errors)


def expect_complaint(ended):
    assert ended.returncode == 101 and "standard output" in ended.stderr, ended


with_hike = [f"{command} --hike my.hike" for command in ("look 0", LONG_WALK, "journal")]
peeks = [f"{command} --known --hike my.hike" for command in ("look 0", "digits 9t", LONG_WALK)]
for arguments in ("look 0", "digits 0", LONG_WALK, *with_hike, *peeks):
    reader, writer = os.pipe()
    os.close(reader)
    ended = run(arguments, stdout=writer)
    expect_quiet_end(ended.returncode, ended.stderr)

    with open(os.devnull) as read_only:
        expect_complaint(run(arguments, stdout=read_only))

    if os.path.exists("/dev/full"):
        with open("/dev/full", "w") as full_disk:
            expect_complaint(run(arguments, stdout=full_disk))

# The reader leaves partway, as `head -c 20` does.
with start(LONG_WALK) as walk:
    assert walk.stdout.read(20) == b"3243F6A8885A308D3131"
    walk.stdout.close()
    expect_quiet_end(walk.wait(PATIENCE), walk.stderr.read().decode())

# The file runs out of room partway, or just before the last newline.
for room in (100, 199, 200):
    limit = lambda: resource.setrlimit(*limit_files(room))
    for arguments in ("digits 0 -n 200", "digits 9t -n 200 --known --hike my.hike"):
        with open("heights", "w") as file:
            expect_complaint(run(arguments, stdout=file, preexec_fn=limit))
