#!/usr/bin/env python3
"""Edits and exports large and awkward outlines with the built program, $PROGRAM."""
import fcntl
import json
import os
import pty
import signal
import struct
import subprocess
import termios

PROGRAM = os.environ["PROGRAM"]
signal.alarm(120)


def write_outline(top, children):
    """`children[id]` lists the ids under that item."""
    def links(ids):
        return [{"id": id} for id in ids]

    items = [{"id": id, "title": f"Item {id}", "children": links(ids)} for id, ids in enumerate(children)]
    with open("plan.json", "w") as file:
        json.dump({"top": links(top), "items": items}, file)


def type_and_quit(keys):
    keyboard, terminal = pty.openpty()
    fcntl.ioctl(terminal, termios.TIOCSWINSZ, struct.pack("4H", 24, 80, 0, 0))
    program = subprocess.Popen([PROGRAM, "plan.json"], stdin=terminal, stdout=terminal)
    os.close(terminal)
    screen = b""
    while b"done" not in screen:
        screen += os.read(keyboard, 4096)

    os.write(keyboard, keys + b"q")
    try:
        while os.read(keyboard, 4096):
            pass
    except OSError:
        pass  # On Linux, this is how a read says that the program has closed the terminal.

    os.close(keyboard)
    assert program.wait() == 0


def exported_lines():
    return subprocess.check_output([PROGRAM, "plan.json", "--export"], text=True).splitlines()


# 100 projects of 1,000 tasks share one chore, which is ticked and unticked, and ends up done.
projects = range(1, 101)
tasks = [[0, *range(project * 1000 - 899, project * 1000 + 101)] for project in projects]
write_outline(projects, [[]] + tasks + [[]] * 100_000)
type_and_quit(b"j" + b" " * 11)
lines = exported_lines()
assert len(lines) == 100_200
assert sum(line.endswith("(1/1001)") for line in lines) == 100

# Each level holds the next one twice, so the last has 2^1000 appearances.
write_outline([0], [[id + 1, id + 1] for id in range(1000)] + [[]])
type_and_quit(b"G kdu")
lines = exported_lines()
assert len(lines) == 2001 and lines[0] == "- [x] Item 0 (1/1)"

# One of the last level's two rows is removed, and the other is moved to the top.
type_and_quit(b"GdxgP")
lines = exported_lines()
assert len(lines) == 2000 and lines[:2] == ["- [x] Item 1000", "- [x] Item 0 (1/1)"]

# One list has 100,000 tasks.
write_outline(range(100_000), [[]] * 100_000)
type_and_quit(b"GK\tgxGp")
lines = exported_lines()
assert lines[-4:-1] == ["- [ ] Item 99997 (0/1)", "  - [ ] Item 99999", "- [ ] Item 99998"]
assert (lines[0], lines[-1]) == ("- [ ] Item 1", "- [ ] Item 0")
