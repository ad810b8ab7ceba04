#!/usr/bin/env python3
"""Ends the built program, $PROGRAM, while it's busy with a large outline, and looks for the work.

Computing takes no time in a simulation, so src/main.tests can't do this.
"""
import os
import signal

from terminal import Editor, outline, saved, sharing, write

signal.alarm(300)


def expect_rescue(title):
    assert saved("unsaved-outline-1.json")[0][0] == title
    os.remove("unsaved-outline-1.json")


# This takes many seconds to export.
slow_to_export = sharing(5000, 50_000)

# An edit just before an export is saved during it, or else rescued at the end.
for ending in [signal.SIGHUP, signal.SIGTERM]:
    editor = Editor(slow_to_export)
    editor.press(b"e!\r", 0.3)
    editor.press(b"E", 3)
    assert saved()[0][0] == "Item 0!"
    editor.end(ending)
    assert saved()[0][0] == "Item 0!" and not os.path.exists("unsaved-outline-1.json")

    editor = Editor(slow_to_export)
    write("their work")
    editor.press(b"e!\rE", 1)
    editor.end(ending)
    expect_rescue("Item 0!")

# A tick is saved, though 400 keys are waiting behind it.
editor = Editor(outline(range(100_000), [[]] * 100_000))
editor.press(b" " + b"j" * 400, 2)
editor.end(signal.SIGHUP)
assert saved()[1] == ["Item 0"]

# Whatever is waiting, the change before it is soon in the file. The limit leaves time for the edit
# and the save themselves, on a slow machine.
long_list = outline(range(40_000), [[]] * 40_000)
backlogs = {
    "moves": b"jk" * 1500,
    "screens": b"\x1b[6~" * 750,
    "redraws": b"\x0c" * 3000,
    "ticks": b" " * 3000,
    "removals and undos": b"du" * 1500,
    "new items": b"o" + b"x\r" * 1500,
    "letters in a title": b"e" + b"x" * 3000,
    "letters in a list": b"/" + b"9\x7f" * 1500,
    "exports": b"E" * 3000,
}
for name, backlog in backlogs.items():
    editor = Editor(long_list)
    editor.press(b"e!\rj" + backlog, 1.5)
    editor.end(signal.SIGKILL)
    assert saved()[0][0] == "Item 0!", name

# If it can't be saved, the keys that are waiting don't use up the time for a rescue.
for ending in [signal.SIGHUP, signal.SIGTERM]:
    editor = Editor(long_list)
    write("their work")
    editor.press(b"e!\rj" + backlogs["removals and undos"], 1)
    editor.end(ending)
    expect_rescue("Item 0!")
