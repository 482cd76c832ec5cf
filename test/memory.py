#!/usr/bin/env python3
"""Checks that a jump takes hardly any memory, however far it goes."""
import os
import pty
import select
import subprocess
import sys
import termios
import time

PROGRAM = os.environ["PROGRAM"]
PATIENCE = 120

# Each core has buffers of its own, so the limits are for at most four.
ENVIRONMENT = os.environ | {"STET_CORES": "4", "TERM": "xterm-256color"}

if not os.path.exists("/proc/self/status"):
    with open(os.environ["SKIP_FILE"], "w") as reason:
        reason.write("it reads a process's memory from /proc")
    sys.exit(0)


def peak_kb(process):
    """Is 0 once it has ended. The peak that `wait4` gives would include Python's own memory."""
    with open(f"/proc/{process.pid}/status") as status:
        return sum(int(line.split()[1]) for line in status if line.startswith("VmHWM:"))


def command_kb(arguments):
    command = [PROGRAM, *arguments.split()]
    with subprocess.Popen(command, stdout=subprocess.DEVNULL, env=ENVIRONMENT) as process:
        peak = 0
        while process.poll() is None:
            peak = max(peak, peak_kb(process))
            time.sleep(0.0005)
    assert process.returncode == 0
    return peak


def check(load, used_kb, limit_kb):
    print(f"{load}: {used_kb} KB")
    assert 0 < used_kb <= limit_kb, f"{load} took {used_kb} KB, and may take {limit_kb}"


# A quick command may end between two readings, so it's run several times.
for arguments, runs, limit_kb in [
    ("look 10m", 5, 4500),
    ("digits 10m -n 8000", 1, 5500),
    ("digits 0 -n 30000", 2, 5500),
    ("look 140m", 1, 4500),
]:
    check(arguments, max(command_kb(arguments) for _ in range(runs)), limit_kb)


def press(terminal, keys, until):
    os.write(terminal, keys)
    shown, deadline = b"", time.monotonic() + PATIENCE
    while until not in shown:
        assert time.monotonic() < deadline, f"it didn't show {until}"
        if select.select([terminal], [], [], 1)[0]:
            shown += os.read(terminal, 1 << 16)


terminal, inner = pty.openpty()
termios.tcsetwinsize(inner, (24, 80))
with subprocess.Popen([PROGRAM], stdin=inner, stdout=inner, env=ENVIRONMENT) as game:
    try:
        press(terminal, b"", until=b"Rumor")

        # The bee is at pace 13,983,815, and its emblem shows once the fog has lifted.
        press(terminal, b"t13983815\r", until=b"-=8>")
        check("a jump of 14 million in the game", peak_kb(game), 5500)
        press(terminal, b"t10t\r", until=b"0%")
        press(terminal, b"j", until=b"Journal")
        check("setting out for the last pace", peak_kb(game), 15_000)
    finally:
        game.kill()
