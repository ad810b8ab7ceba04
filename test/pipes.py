#!/usr/bin/env python3
"""Gives the built program, $PROGRAM, a FILE that isn't an ordinary one, such as a named pipe."""
import os
import socket
import subprocess
import time

from outlines import write
from terminal import Editor, exported, run_checks

MILK = '{"top":[{"id":1}],"items":[{"id":1,"title":"Milk"}]}'
TAKES_THE_SCREEN = b"\x1b[?1049h"


def expect_refusal(path):
    with Editor(path) as editor:
        code, output = editor.wait_for_end()

    assert code == 1, path
    assert b"it's a pipe, a socket or a device" in output and TAKES_THE_SCREEN not in output, output


def a_pipe_is_refused_but_can_be_exported():
    os.mkfifo("pipe")
    expect_refusal("pipe")
    with subprocess.Popen(["sh", "-c", 'printf %s "$0" > pipe', MILK]) as writer:
        try:
            expect_refusal("pipe")

            # The writer is still waiting, since the refusal didn't open the pipe.
            assert exported("pipe") == "- [ ] Milk\n"
        finally:
            writer.kill()


def a_link_to_a_pipe_a_socket_and_a_device_are_refused():
    os.mkfifo("pipe")
    os.symlink("pipe", "link-to-pipe")
    with socket.socket(socket.AF_UNIX) as listener:
        listener.bind("socket")
        for path in ["link-to-pipe", "socket", os.devnull]:
            expect_refusal(path)


def rescued_once_the_file_is_a_pipe(keys):
    """Ticks Milk through a link, and puts a pipe in the file's place before it sends the keys."""
    write(MILK)
    os.symlink("plan.json", "link")
    with Editor("link") as editor:
        editor.wait_for("Milk")
        editor.press(b" ")
        while os.path.getsize("plan.json") == len(MILK):
            time.sleep(0.05)

        os.mkfifo("pipe")
        os.rename("pipe", "plan.json")
        editor.press(keys)
        editor.wait_for("Not saved")
        assert editor.quit() == 1

    return exported("unsaved-outline-1.json")


def saved_work_is_rescued_if_its_file_becomes_a_pipe():
    assert rescued_once_the_file_is_a_pipe(b"k") == "- [x] Milk\n"


def unsaved_work_is_rescued_if_its_file_becomes_a_pipe():
    assert rescued_once_the_file_is_a_pipe(b"oEggs\r\r") == "- [x] Milk\n- [ ] Eggs\n"


run_checks(
    [
        a_pipe_is_refused_but_can_be_exported,
        a_link_to_a_pipe_a_socket_and_a_device_are_refused,
        saved_work_is_rescued_if_its_file_becomes_a_pipe,
        unsaved_work_is_rescued_if_its_file_becomes_a_pipe,
    ],
    seconds=20,
)
