#!/usr/bin/env python3
"""Gives the built program, $PROGRAM, a FILE that isn't an ordinary one, such as a named pipe."""
import contextlib
import fcntl
import os
import pty
import signal
import socket
import struct
import subprocess
import termios
import time

PROGRAM = os.environ["PROGRAM"]
MILK = '{"top":[{"id":1}],"items":[{"id":1,"title":"Milk"}]}'


def give_up(*_):
    raise AssertionError("the program hangs")


signal.signal(signal.SIGALRM, give_up)


@contextlib.contextmanager
def running(*command, **options):
    signal.alarm(20)
    with subprocess.Popen(command, **options) as process:
        try:
            yield process
        finally:
            process.kill()


@contextlib.contextmanager
def editing(path):
    """Yields the program, and the other end of its terminal."""
    keyboard, terminal = pty.openpty()
    fcntl.ioctl(terminal, termios.TIOCSWINSZ, struct.pack("4H", 24, 80, 0, 0))
    with running(PROGRAM, path, stdin=terminal, stdout=terminal, stderr=terminal) as program:
        os.close(terminal)
        yield program, keyboard

    os.close(keyboard)


def wait_for(keyboard, text):
    output = b""
    while text not in output:
        output += os.read(keyboard, 4096)


def output_to_end(keyboard):
    output = b""
    # On Linux, a read fails once the program has closed the terminal.
    with contextlib.suppress(OSError):
        while chunk := os.read(keyboard, 4096):
            output += chunk

    return output


def expect_refusal(path):
    with editing(path) as (program, keyboard):
        output = output_to_end(keyboard)
        assert program.wait() == 1, path
        assert b"it's a pipe, a socket or a device" in output and b"\x1b[?1049h" not in output, output


os.mkfifo("pipe")
expect_refusal("pipe")
with running("sh", "-c", 'printf %s "$0" > pipe', MILK):
    expect_refusal("pipe")

    # The writer is still waiting, since the refusal didn't open the pipe.
    with running(PROGRAM, "pipe", "--export", stdout=subprocess.PIPE) as export:
        assert export.stdout.read() == b"- [ ] Milk\n" and export.wait() == 0

os.symlink("pipe", "link-to-pipe")
with socket.socket(socket.AF_UNIX) as listener:
    listener.bind("socket")
    for path in ["link-to-pipe", "socket", os.devnull]:
        expect_refusal(path)

# A link to an ordinary file is edited. If that file then becomes a pipe, the work goes elsewhere,
# whether or not there's a change left to save.
for number, keys in enumerate([b"k", b"oEggs\r\r"], 1):
    path = f"plan-{number}.json"
    with open(path, "w") as file:
        file.write(MILK)

    os.symlink(path, f"link-{number}")
    with editing(f"link-{number}") as (program, keyboard):
        wait_for(keyboard, b"Milk")
        os.write(keyboard, b" ")
        while os.path.getsize(path) == len(MILK):
            time.sleep(0.05)

        os.mkfifo("new-pipe")
        os.rename("new-pipe", path)
        os.write(keyboard, keys)
        wait_for(keyboard, b"Not saved")
        os.write(keyboard, b"q")
        output_to_end(keyboard)
        assert program.wait() == 1

    rescued = subprocess.check_output([PROGRAM, f"unsaved-outline-{number}.json", "--export"])
    assert rescued == b"- [x] Milk\n" + (b"- [ ] Eggs\n" if b"Eggs" in keys else b"")
