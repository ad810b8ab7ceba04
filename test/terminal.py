"""Runs the built program, $PROGRAM, on a terminal, for the scripts beside this."""
import contextlib
import fcntl
import json
import os
import pty
import select
import signal
import struct
import subprocess
import termios
import time

PROGRAM = os.environ["PROGRAM"]


def outline(top, children, folded=False):
    """`children[id]` lists the ids under that item."""
    def links(ids):
        return [{"id": id, "folded": folded} for id in ids]

    items = [
        {"id": id, "title": f"Item {id}", "children": links(ids)} for id, ids in enumerate(children)
    ]
    return json.dumps({"top": links(top), "items": items})


def sharing(branches, tasks, folded=False):
    """Each branch at the top level holds the one branch that has all of the tasks."""
    shared = range(branches + 1, branches + 1 + tasks)
    return outline(range(branches), [[branches]] * branches + [shared] + [[]] * tasks, folded)


def write(text):
    with open("plan.json", "w") as file:
        file.write(text)


def saved(path="plan.json"):
    """Returns the titles at the top level, and the titles that are ticked."""
    with open(path) as file:
        contents = json.load(file)

    titles = {item["id"]: item["title"] for item in contents["items"]}
    ticked = [item["title"] for item in contents["items"] if item.get("done")]
    return [titles[link["id"]] for link in contents["top"]], ticked


class Editor:
    def __init__(self, text):
        write(text)
        self.keyboard, terminal = pty.openpty()
        fcntl.ioctl(terminal, termios.TIOCSWINSZ, struct.pack("4H", 24, 80, 0, 0))
        self.program = subprocess.Popen(
            [PROGRAM, "plan.json"],
            stdin=terminal,
            stdout=terminal,
            start_new_session=True,
            preexec_fn=lambda: fcntl.ioctl(0, termios.TIOCSCTTY, 0),
        )
        os.close(terminal)
        self.wait_for(b"done")

    def wait_for(self, word):
        output = b""
        while word not in output:
            output += os.read(self.keyboard, 4096)

    def press(self, keys, seconds):
        """Sends the keys all at once, and then takes the program's output for this long."""
        os.write(self.keyboard, keys)
        end = time.monotonic() + seconds
        while (left := end - time.monotonic()) > 0:
            if select.select([self.keyboard], [], [], left)[0]:
                os.read(self.keyboard, 65536)

    def end(self, by):
        """Closes the terminal for SIGHUP, and otherwise sends the signal."""
        if by != signal.SIGHUP:
            self.program.send_signal(by)

            # On Linux, a read fails once the program has closed the terminal.
            with contextlib.suppress(OSError):
                while os.read(self.keyboard, 4096):
                    pass

        os.close(self.keyboard)
        self.program.wait()
