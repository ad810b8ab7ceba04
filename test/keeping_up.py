#!/usr/bin/env python3
"""Checks that the built program, $PROGRAM, keeps up with 30 keys a second on large outlines."""
import signal
import time

from terminal import Editor, outline, saved, sharing

signal.alarm(300)

large_branches = sharing(20, 100_000, folded=True)

# A title is typed after j has been held for 5 s.
editor = Editor(large_branches)
for key in b" " + b"j" * 150 + b"e!\r":
    editor.press(bytes([key]), 1 / 30)

editor.press(b"", 2)
editor.end(signal.SIGHUP)
titles, ticked = saved()
assert titles[19] == "Item 19!" and len(ticked) == 100_000

# A title is canceled, at five keys a second.
editor = Editor(large_branches)
for key in b"e\x15Bu\x1bjoMilk\r":
    editor.press(bytes([key]), 0.5 if key == 0x1B else 0.2)

editor.press(b"", 2)
editor.end(signal.SIGHUP)
assert saved()[0][:3] == ["Item 0", "Item 1", "Milk"]

# Moving the cursor and typing keep up, whatever the screen has to count.
tasks = [[]] * 100_000
shapes = {
    "branches that share their tasks": large_branches,
    "branches that differ": outline(
        range(20), [[20, id + 21] for id in range(20)] + [range(21, 100_021)] + tasks, folded=True
    ),
    "many branches": sharing(5000, 50_000, folded=True),
    "a list": outline(range(100_000), tasks),
    "a list of mirrors": outline([0, 1], [range(2, 100_002)] * 2 + tasks),
    "a chain": outline([0], [[id + 1] for id in range(100_000)] + [[]]),
}
runs = {
    "moves": b"j" * 75 + b"k" * 75,
    "folds": b"lh" * 75,
    "a title": b"lle" + b"x" * 150 + b"\x1b",
    "a list's lines": b"/" + b"\x1b[B" * 150 + b"\x1b",
}
for shape, text in shapes.items():
    editor = Editor(text)
    for run, keys in runs.items():
        # The help shows when the keys before it have been handled.
        start = time.monotonic()
        editor.press(keys + b"?", 0)
        editor.wait_for(b"closes")
        taken = time.monotonic() - start
        print(f"{shape}: {run} took {taken:.3f} s")
        assert taken < 150 / 30
        editor.press(b"?", 0.1)

    editor.end(signal.SIGKILL)
