#!/usr/bin/env python3
"""Ends the built program, $PROGRAM, while it's busy with a large outline, and looks for the work.

Computing takes no time in a simulation, so src/main.tests can't do this.
"""
import contextlib
import fcntl
import json
import os
import pty
import select
import signal
import struct
import subprocess
import termios
import time

PROGRAM = os.environ["PROGRAM"]
signal.alarm(300)


def outline(top, children, folded=False):
    """`children[id]` lists the ids under that item."""
    def links(ids):
        return [{"id": id, "folded": folded} for id in ids]

    items = [
        {"id": id, "title": f"Item {id}", "children": links(ids)} for id, ids in enumerate(children)
    ]
    return json.dumps({"top": links(top), "items": items})


def sharing(branches, tasks, folded=False):
    """Each branch at the top level holds the one branch that has all of the tasks."""
    shared = range(branches + 1, branches + 1 + tasks)
    return outline(range(branches), [[branches]] * branches + [shared] + [[]] * tasks, folded)


def write(text):
    with open("plan.json", "w") as file:
        file.write(text)


def saved(path="plan.json"):
    """Returns the titles at the top level, and the titles that are ticked."""
    with open(path) as file:
        contents = json.load(file)

    titles = {item["id"]: item["title"] for item in contents["items"]}
    ticked = [item["title"] for item in contents["items"] if item.get("done")]
    return [titles[link["id"]] for link in contents["top"]], ticked


class Editor:
    def __init__(self, text):
        write(text)
        self.keyboard, terminal = pty.openpty()
        fcntl.ioctl(terminal, termios.TIOCSWINSZ, struct.pack("4H", 24, 80, 0, 0))
        self.program = subprocess.Popen(
            [PROGRAM, "plan.json"],
            stdin=terminal,
            stdout=terminal,
            start_new_session=True,
            preexec_fn=lambda: fcntl.ioctl(0, termios.TIOCSCTTY, 0),
        )
        os.close(terminal)
        output = b""
        while b"done" not in output:
            output += os.read(self.keyboard, 4096)

    def press(self, keys, seconds):
        """Sends the keys all at once, and then takes the program's output for this long."""
        os.write(self.keyboard, keys)
        end = time.monotonic() + seconds
        while (left := end - time.monotonic()) > 0:
            if select.select([self.keyboard], [], [], left)[0]:
                os.read(self.keyboard, 65536)

    def end(self, by):
        """Closes the terminal for SIGHUP, and otherwise sends the signal."""
        if by != signal.SIGHUP:
            self.program.send_signal(by)

            # On Linux, a read fails once the program has closed the terminal.
            with contextlib.suppress(OSError):
                while os.read(self.keyboard, 4096):
                    pass

        os.close(self.keyboard)
        self.program.wait()


def expect_rescue(title):
    assert saved("unsaved-outline-1.json")[0][0] == title
    os.remove("unsaved-outline-1.json")


# This takes many seconds to export.
slow_to_export = sharing(5000, 50_000)

# An edit just before an export is saved during it, or else rescued at the end.
for ending in [signal.SIGHUP, signal.SIGTERM]:
    editor = Editor(slow_to_export)
    editor.press(b"e!\r", 0.3)
    editor.press(b"E", 3)
    assert saved()[0][0] == "Item 0!"
    editor.end(ending)
    assert saved()[0][0] == "Item 0!" and not os.path.exists("unsaved-outline-1.json")

    editor = Editor(slow_to_export)
    write("their work")
    editor.press(b"e!\rE", 1)
    editor.end(ending)
    expect_rescue("Item 0!")

long_list = outline(range(100_000), [[]] * 100_000)

# A tick is saved, though 400 keys are waiting behind it.
editor = Editor(long_list)
editor.press(b" " + b"j" * 400, 2)
editor.end(signal.SIGHUP)
assert saved()[1] == ["Item 0"]

# Whatever is waiting, the change before it is soon in the file. The limit leaves time for the edit
# and the save themselves, on a slow machine.
backlogs = {
    "moves": b"jk" * 1500,
    "screens": b"\x1b[6~" * 750,
    "redraws": b"\x0c" * 3000,
    "ticks": b" " * 3000,
    "removals and undos": b"du" * 1500,
    "new items": b"o" + b"x\r" * 1500,
    "letters in a title": b"e" + b"x" * 3000,
    "letters in a list": b"/" + b"9\x7f" * 1500,
    "exports": b"E" * 3000,
}
for name, backlog in backlogs.items():
    editor = Editor(long_list)
    editor.press(b"e!\rj" + backlog, 1.5)
    editor.end(signal.SIGKILL)
    assert saved()[0][0] == "Item 0!", name

# If it can't be saved, the keys that are waiting don't use up the time for a rescue.
for ending in [signal.SIGHUP, signal.SIGTERM]:
    editor = Editor(long_list)
    write("their work")
    editor.press(b"e!\rj" + backlogs["removals and undos"], 1)
    editor.end(ending)
    expect_rescue("Item 0!")

large_branches = sharing(20, 100_000, folded=True)

# A title is typed after j has been held for 5 s.
editor = Editor(large_branches)
for key in b" " + b"j" * 150 + b"e!\r":
    editor.press(bytes([key]), 1 / 30)

editor.press(b"", 2)
editor.end(signal.SIGHUP)
titles, ticked = saved()
assert titles[19] == "Item 19!" and len(ticked) == 100_000

# A title is canceled, at five keys a second.
editor = Editor(large_branches)
for key in b"e\x15Bu\x1bjoMilk\r":
    editor.press(bytes([key]), 0.5 if key == 0x1B else 0.2)

editor.press(b"", 2)
editor.end(signal.SIGHUP)
assert saved()[0][:3] == ["Item 0", "Item 1", "Milk"]
