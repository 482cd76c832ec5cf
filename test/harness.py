"""How the scripts run the built program, as a command or as a game on a terminal of its own."""
import codecs
import contextlib
import fcntl
import os
import pty
import re
import resource
import select
import subprocess
import termios
import time

PROGRAM = os.environ["PROGRAM"]
PATIENCE = 120
ROWS, COLUMNS = 24, 80

# This would take days if it went on surveying.
LONG_WALK = "digits 0 -n 1000000000"

PIPES = {"stdout": subprocess.PIPE, "stderr": subprocess.PIPE}

# A control sequence, or else one character.
TOKEN = re.compile(r"\x1b\[([0-?]*)[ -/]*([@-~])|[^\x1b]")


def on_cores(count):
    """An environment in which the program uses at most this many cores."""
    return os.environ | {"STET_CORES": str(count)}


def run(arguments, **options):
    """Runs a command to its end. The options are those of `subprocess.run`."""
    command = [PROGRAM, *arguments.split()]
    return subprocess.run(command, text=True, timeout=PATIENCE, **PIPES | options)


def output_of(arguments, **options):
    """What a command prints, which has to succeed."""
    ended = run(arguments, **options)
    assert ended.returncode == 0, ended
    return ended.stdout


def digits(place, count, flags="", **options):
    return output_of(f"digits {place} -n {count} {flags}", **options).strip()


def saved_pace(hike):
    return int(output_of(f"journal --hike {hike}").split()[1].replace(",", ""))


@contextlib.contextmanager
def start(arguments, **options):
    """Starts a command, whose output is bytes, and kills it if it outlasts the block."""
    with subprocess.Popen([PROGRAM, *arguments.split()], **PIPES | options) as process:
        try:
            yield process
        finally:
            process.kill()


def limit_files(size):
    """Stands in for a full disk."""
    return resource.RLIMIT_FSIZE, (size, resource.RLIM_INFINITY)


def check(steps):
    """Runs a function at once, in an empty folder, where it may leave only hikes."""
    print(steps.__name__, flush=True)
    os.mkdir(steps.__name__)
    os.chdir(steps.__name__)
    steps()
    assert all(name.endswith(".hike") for name in os.listdir()), os.listdir()
    os.chdir("..")


class Game:
    def __init__(self, hike, in_shell=False):
        """In a shell, the game is a job on its own controlling terminal, as a player's is."""
        self.terminal, inner = pty.openpty()
        termios.tcsetwinsize(inner, (ROWS, COLUMNS))
        self.first_settings = termios.tcgetattr(inner)
        command = ["bash", "--norc", "--noediting", "-i"] if in_shell else [PROGRAM, "--hike", hike]
        self.process = subprocess.Popen(
            command,
            stdin=inner,
            stdout=inner,
            stderr=inner if in_shell else subprocess.PIPE,
            env=on_cores(4) | {"TERM": "xterm-256color", "HISTFILE": ""},
            start_new_session=True,
            preexec_fn=lambda: fcntl.ioctl(0, termios.TIOCSCTTY, 0),
        )
        os.close(inner)
        self.decoder, self.unread = codecs.getincrementaldecoder("utf-8")(), ""
        self.cells, self.row, self.column = {}, 0, 0
        self.output = b""
        self.press(f'"$PROGRAM" --hike {hike}\n' if in_shell else "", until="pace")

    def __enter__(self):
        return self

    def __exit__(self, *_):
        self.close_terminal()
        self.process.kill()
        self.process.communicate()

    def close_terminal(self):
        if self.terminal is not None:
            os.close(self.terminal)
        self.terminal = None

    def wait_for_exit(self):
        """Returns the exit code, and what's on standard error."""
        with contextlib.suppress(OSError):
            while self.terminal is not None and self.process.poll() is None:
                self.watch(0.01)
        return self.process.wait(PATIENCE), self.process.stderr.read().decode()

    def screen(self):
        rows = ([self.cells.get((y, x), " ") for x in range(COLUMNS)] for y in range(ROWS))
        return "\n".join("".join(row) for row in rows)

    def press(self, keys, until):
        """Types the keys, and waits for the screen to match a pattern."""
        os.write(self.terminal, keys.encode())
        deadline = time.monotonic() + PATIENCE
        while not re.search(until, self.screen()):
            assert time.monotonic() < deadline, f"it didn't show {until}, but\n{self.screen()}"
            self.watch(1)

    def teleport(self, pace):
        """Waits for the fog there to lift."""
        self.press(f"t{pace}\r", until=rf"pace {pace:,}   height \d")

    def rest(self, seconds):
        end = time.monotonic() + seconds
        while time.monotonic() < end:
            self.watch(0.01)

    def watch(self, seconds):
        """Draws the game's next output, if there's any in that time."""
        if not select.select([self.terminal], [], [], seconds)[0]:
            return
        output = os.read(self.terminal, 1 << 16)
        self.output += output
        self.unread += self.decoder.decode(output)
        at = 0
        while token := TOKEN.match(self.unread, at):
            self.draw(token)
            at = token.end()
        self.unread = self.unread[at:]

    def draw(self, token):
        """Knows just the sequences that the game uses to move and to erase, and a shell's lines."""
        numbers, action = token.groups()
        if action == "H":
            row, _, column = numbers.partition(";")
            self.row, self.column = int(row or 1) - 1, int(column or 1) - 1
        elif action == "J":
            self.cells.clear()
        elif action == "K":
            self.cells.update({(self.row, x): " " for x in range(self.column, COLUMNS)})
        elif token[0] == "\n":
            self.row, self.column = (self.row + 1) % ROWS, 0
        elif action is None:
            self.cells[self.row, self.column] = token[0]
            self.column += 1
