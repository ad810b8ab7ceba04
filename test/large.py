#!/usr/bin/env python3
"""Edits and exports large and awkward outlines with the built program, $PROGRAM."""
import fcntl
import json
import os
import pty
import re
import signal
import struct
import subprocess
import termios
import time

PROGRAM = os.environ["PROGRAM"]
signal.alarm(120)


def write_outline(top, children, titles={}, folded=False):
    """`children[id]` lists the ids under that item."""
    def links(ids):
        return [{"id": id, "folded": folded} for id in ids]

    items = [
        {"id": id, "title": titles.get(id, f"Item {id}"), "children": links(ids)}
        for id, ids in enumerate(children)
    ]
    with open("plan.json", "w") as file:
        json.dump({"top": links(top), "items": items}, file)


def read_until(keyboard, text):
    """Counts a run of spaces and escape codes as one space, since the cursor may skip a gap."""
    screen = b""
    while text not in re.sub(rb"(\x1b\[[0-9;?]*[A-Za-z]| )+", b" ", screen):
        screen += os.read(keyboard, 4096)


def type_and_quit(keys, timed=()):
    """First types each of `timed`, which has keys, the text that they bring up and a time limit."""
    keyboard, terminal = pty.openpty()
    fcntl.ioctl(terminal, termios.TIOCSWINSZ, struct.pack("4H", 24, 80, 0, 0))
    program = subprocess.Popen([PROGRAM, "plan.json"], stdin=terminal, stdout=terminal)
    os.close(terminal)
    read_until(keyboard, b"done")
    for typed, text, seconds in timed:
        start = time.monotonic()

        # Only what has changed is drawn, so Ctrl-L asks for the whole screen.
        os.write(keyboard, typed + b"\x0c")
        read_until(keyboard, text.encode())
        taken = time.monotonic() - start
        print(f"{typed} took {taken:.3f} s")
        assert taken < seconds

    os.write(keyboard, keys + b"q")
    try:
        while os.read(keyboard, 4096):
            pass
    except OSError:
        pass  # On Linux, this is how a read says that the program has closed the terminal.

    os.close(keyboard)
    assert program.wait() == 0


def exported_lines():
    return subprocess.check_output([PROGRAM, "plan.json", "--export"], text=True).splitlines()


# 100 projects of 1,000 tasks share one chore, which is ticked and unticked, and ends up done.
projects = range(1, 101)
tasks = [[0, *range(project * 1000 - 899, project * 1000 + 101)] for project in projects]
write_outline(projects, [[]] + tasks + [[]] * 100_000)
type_and_quit(b"j" + b" " * 11)
lines = exported_lines()
assert len(lines) == 100_200
assert sum(line.endswith("(1/1001)") for line in lines) == 100

# With no chore, To do has 100,000 tasks, and keeps up with each letter.
write_outline(range(100), [range(id, id + 1000) for id in range(100, 100_100, 1000)] + [[]] * 100_000)
keys = [(b"/", "100,100 found"), (b"\t", "100,000 found"), (b"9", "40,951 found")]
keys += [(b"9", "3,691 found"), (b"9", "280 found"), (b"\x14", "279 found"), (b"\r", "q quit")]
type_and_quit(b"", [(typed, text, 0.5) for typed, text in keys])
assert [line for line in exported_lines() if "[x]" in line] == ["  - [x] Item 999"]

# Each level holds the next one twice, so the last has 2^1000 appearances.
write_outline([0], [[id + 1, id + 1] for id in range(1000)] + [[]])
type_and_quit(b"G kdu")
lines = exported_lines()
assert len(lines) == 2001 and lines[0] == "- [x] Item 0 (1/1)"

# One of the last level's two rows is removed, and the other is moved to the top.
type_and_quit(b"GdxgP")
lines = exported_lines()
assert len(lines) == 2000 and lines[:2] == ["- [x] Item 1000", "- [x] Item 0 (1/1)"]

# Every level is folded, and the one task is found once. Enter opens the way to it, and n goes on.
write_outline([0], [[id + 1, id + 1] for id in range(1000)] + [[]], {1000: "Needle"}, folded=True)
type_and_quit(b"ne!\r", [(b"/needle", "needle", 1), (b"", " 1 found", 1), (b"\r", "Also in", 1)])
assert exported_lines()[1000].strip() == "- [ ] Needle!"

# 5,000 branches share the same 50,000 tasks, and each has a checkbox to work out.
shared = [[5000]] * 5000 + [range(5001, 55_001)] + [[]] * 50_000
write_outline(range(5000), shared, {id: "Branch" for id in range(5000)})
type_and_quit(b"\r", [(b"/", "55,001 found", 1), (b"b", " 5,000 found", 1)])

# One list has 100,000 tasks.
write_outline(range(100_000), [[]] * 100_000)
type_and_quit(b"GK\tgxGp")
lines = exported_lines()
assert lines[-4:-1] == ["- [ ] Item 99997 (0/1)", "  - [ ] Item 99999", "- [ ] Item 99998"]
assert (lines[0], lines[-1]) == ("- [ ] Item 1", "- [ ] Item 0")

# 100 projects of 1,000 tasks share Get paint, which is merged into Buy paint at the top level.
titles = {0: "Get paint", 100_101: "Buy paint"}
write_outline([100_101, *projects], [[]] + tasks + [[]] * 100_001, titles)
type_and_quit(b"", [(b"mjj", "0/100002 done", 5), (b"M", "0/100001 done", 1)])
lines = exported_lines()
assert sum("Buy paint" in line for line in lines) == 101
assert not any("Get paint" in line for line in lines)

# The duplicate has a place in each of 100,000 branches.
write_outline([0, *range(2, 100_002)], [[], []] + [[1]] * 100_000)
type_and_quit(b"", [(b"mjj", "0/2 done", 5), (b"M", "0/1 done", 1)])
assert sum("Item 0 " in line for line in exported_lines()) == 100_000

# Two lists of 50,000 tasks become one.
write_outline([0, 1], [range(2, 50_002), range(50_002, 100_002)] + [[]] * 100_000, folded=True)
type_and_quit(b"", [(b"mj", "0/100000 done", 5), (b"M", "Merged", 1)])
assert exported_lines()[1:-1] == [f"  - [ ] Item {id}" for id in range(2, 100_002)]

# A task takes the 2^1000 appearances of the last level. The first level holds it, and so can't.
write_outline([1001, 0], [[id + 1, id + 1] for id in range(1000)] + [[], []])
keys = [(b"mG", "0/2 done", 5), (b"M", "0/1 done", 1), (b"gjM", "inside itself", 1)]
type_and_quit(b"", keys)
assert exported_lines()[1001].strip() == "- [ ] Item 1001 (mirror of line 1)"

# The 50,000 tasks that 5,000 branches share go to another item.
write_outline([55_001, *range(5000)], shared + [[]])
type_and_quit(b"", [(b"mjj", "0/50001 done", 5), (b"M", "0/50000 done", 1)])
