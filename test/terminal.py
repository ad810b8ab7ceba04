"""Runs the built program, $PROGRAM, on a terminal, for the scripts beside this."""
import contextlib
import fcntl
import os
import pty
import re
import select
import signal
import struct
import subprocess
import tempfile
import termios
import time

from outlines import write

PROGRAM = os.environ["PROGRAM"]

# The cursor may skip a gap, so a run of spaces and escape codes counts as one space.
GAP = re.compile(rb"(?:\x1b\[[0-9;?]*[A-Za-z]| )+")


def run_checks(checks, seconds):
    """Runs each in an empty folder of its own. Together they have this long."""
    def give_up(*_):
        raise AssertionError(f"the checks took over {seconds} s, so the program may be hanging")

    signal.signal(signal.SIGALRM, give_up)
    signal.alarm(seconds)
    start = os.getcwd()
    for check in checks:
        print(check.__name__)
        with tempfile.TemporaryDirectory(dir=start) as folder:
            os.chdir(folder)
            check()
            os.chdir(start)


def exported(path="plan.json"):
    return subprocess.check_output([PROGRAM, path, "--export"]).decode()


class Editor:
    """The program, in an 80 by 24 window. It's killed if it outlives its `with` block."""

    def __init__(self, path="plan.json"):
        keyboard, terminal = pty.openpty()
        self.keyboard = open(keyboard, "r+b", buffering=0)
        fcntl.ioctl(terminal, termios.TIOCSWINSZ, struct.pack("4H", 24, 80, 0, 0))
        self.program = subprocess.Popen(
            [PROGRAM, path],
            stdin=terminal,
            stdout=terminal,
            stderr=terminal,
            start_new_session=True,
            preexec_fn=lambda: fcntl.ioctl(0, termios.TIOCSCTTY, 0),
        )
        os.close(terminal)

    def __enter__(self):
        return self

    def __exit__(self, *_):
        self.program.kill()
        self.keyboard.close()
        self.program.wait()

    def read(self):
        """Waits for the next output, which is empty once the program has ended."""
        try:
            return self.keyboard.read(65536)
        except OSError:
            return b""  # On Linux, this is how a read says that the terminal was closed.

    def wait_for(self, text):
        """Takes the program's output until it has drawn this text."""
        recent = b""
        while text.encode() not in GAP.sub(b" ", recent):
            output = self.read()
            assert output, f"the program ended without showing {text!r}, after {recent}"
            recent = recent[-500:] + output

    def press(self, keys, seconds=0):
        """Sends the keys all at once, and then takes the program's output for this long."""
        self.keyboard.write(keys)
        end = time.monotonic() + seconds
        while (left := end - time.monotonic()) > 0:
            if select.select([self.keyboard], [], [], left)[0]:
                assert self.read(), f"the program ended after {keys[:20]}"

    def expect_within(self, seconds, keys, text):
        """Sends the keys, which have this long to bring up the text."""
        start = time.monotonic()
        self.press(keys)
        self.wait_for(text)
        taken = time.monotonic() - start
        print(f"  {keys[:20]} took {taken:.3f} s")
        assert taken < seconds

    def wait_for_end(self):
        """Returns the exit code, and the rest of the output."""
        output = b"".join(iter(self.read, b""))
        return self.program.wait(), output

    def quit(self):
        """Returns the exit code."""
        self.press(b"q")
        return self.wait_for_end()[0]

    def end(self, by):
        """Closes the terminal for SIGHUP, and otherwise sends the signal. Returns the exit code."""
        if by == signal.SIGHUP:
            self.keyboard.close()
            return self.program.wait()

        self.program.send_signal(by)
        return self.wait_for_end()[0]


@contextlib.contextmanager
def editing(text):
    """Writes plan.json, and yields an Editor once that's on its screen."""
    write(text)
    with Editor() as editor:
        editor.wait_for("done")
        yield editor
