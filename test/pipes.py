#!/usr/bin/env python3
"""Gives the built program, $PROGRAM, a named pipe as its FILE, which the simulated disk can't."""
import contextlib
import fcntl
import os
import pty
import signal
import struct
import subprocess
import termios

PROGRAM = os.environ["PROGRAM"]
MILK = '{"top":[{"id":1}],"items":[{"id":1,"title":"Milk"}]}'


def give_up(*_):
    raise AssertionError("the program hangs")


signal.signal(signal.SIGALRM, give_up)


@contextlib.contextmanager
def running(*command, **options):
    signal.alarm(20)
    with subprocess.Popen(command, **options) as process:
        try:
            yield process
        finally:
            process.kill()


@contextlib.contextmanager
def editing(path):
    """Yields the program, and the other end of its terminal."""
    keyboard, terminal = pty.openpty()
    fcntl.ioctl(terminal, termios.TIOCSWINSZ, struct.pack("4H", 24, 80, 0, 0))
    with running(PROGRAM, path, stdin=terminal, stdout=terminal, stderr=terminal) as program:
        os.close(terminal)
        yield program, keyboard

    os.close(keyboard)


def output_to_end(keyboard):
    output = b""
    # On Linux, a read fails once the program has closed the terminal.
    with contextlib.suppress(OSError):
        while chunk := os.read(keyboard, 4096):
            output += chunk

    return output


def expect_refusal(path):
    with editing(path) as (program, keyboard):
        output = output_to_end(keyboard)
        assert program.wait() == 1, path
        assert b"it's a pipe, a socket or a device" in output and b"\x1b[?1049h" not in output, output


os.mkfifo("pipe")
expect_refusal("pipe")
with running("sh", "-c", 'printf %s "$0" > pipe', MILK):
    expect_refusal("pipe")

    # The writer is still waiting, since the refusal didn't open the pipe.
    with running(PROGRAM, "pipe", "--export", stdout=subprocess.PIPE) as export:
        assert export.stdout.read() == b"- [ ] Milk\n" and export.wait() == 0
