#!/usr/bin/env python3
"""Checks that `digits`, `look` and `journal` end alike when their output can't be written."""
import os
import resource
import signal
import subprocess

PROGRAM = os.environ["PROGRAM"]
PATIENCE = 60

# This would take days if it went on surveying.
LONG_WALK = "digits 0 -n 1000000000"


def run(arguments, output, **options):
    command = [PROGRAM, *arguments.split()]
    return subprocess.run(
        command, stdout=output, stderr=subprocess.PIPE, timeout=PATIENCE, **options
    )


def expect_quiet_end(code, errors):
    """A shell reports SIGPIPE as 141."""
    assert (code, errors) == (-signal.SIGPIPE, b""), (code, errors)


def expect_complaint(ended):
    assert ended.returncode == 101 and b"standard output" in ended.stderr, ended


with_hike = [f"{command} --hike my.hike" for command in ("look 0", LONG_WALK, "journal")]
peeks = [f"{command} --known --hike my.hike" for command in ("look 0", "digits 9t", LONG_WALK)]
for arguments in ("look 0", "digits 0", LONG_WALK, *with_hike, *peeks):
    reader, writer = os.pipe()
    os.close(reader)
    ended = run(arguments, writer)
    expect_quiet_end(ended.returncode, ended.stderr)

    with open(os.devnull) as read_only:
        expect_complaint(run(arguments, read_only))

    if os.path.exists("/dev/full"):
        with open("/dev/full", "w") as full_disk:
            expect_complaint(run(arguments, full_disk))

# The reader leaves partway, as `head -c 20` does.
command = [PROGRAM, *LONG_WALK.split()]
with subprocess.Popen(command, stdout=subprocess.PIPE, stderr=subprocess.PIPE) as walk:
    try:
        assert walk.stdout.read(20) == b"3243F6A8885A308D3131"
        walk.stdout.close()
        expect_quiet_end(walk.wait(PATIENCE), walk.stderr.read())
    finally:
        walk.kill()

# The file runs out of room partway, or just before the last newline.
for room in (100, 199, 200):
    with open("heights", "w") as file:
        limit = lambda: resource.setrlimit(resource.RLIMIT_FSIZE, (room, room))
        expect_complaint(run("digits 0 -n 200", file, preexec_fn=limit))
    with open("heights", "w") as file:
        expect_complaint(run("digits 9t -n 200 --known --hike my.hike", file, preexec_fn=limit))
