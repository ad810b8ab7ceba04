#!/usr/bin/env python3
"""Ends the built program, $PROGRAM, while it's busy with a large outline, and looks for the work.

Computing takes no time in a simulation, so src/main.tests can't do this.
"""
import os
import signal

from outlines import one_list, saved, sharing, write
from terminal import editing, run_checks

ENDINGS = [signal.SIGHUP, signal.SIGTERM]
SLOW_TO_EXPORT = sharing(5000, 50_000)
LONG_LIST = one_list(40_000)
BACKLOGS = {
    "moves": b"jk" * 1500,
    "screens": b"\x1b[6~" * 750,
    "redraws": b"\x0c" * 3000,
    "ticks": b" " * 3000,
    "removals and undos": b"du" * 1500,
    "new items": b"o" + b"x\r" * 1500,
    "letters in a title": b"e" + b"x" * 3000,
    "letters in a list": b"/" + b"9\x7f" * 1500,
    "exports": b"E" * 3000,
}


def expect_rescue(text, keys):
    """Renames the first item once it can't be saved, and ends the program during the keys."""
    for ending in ENDINGS:
        with editing(text) as editor:
            write("their work")
            editor.press(b"e!\r" + keys, 1)
            editor.end(ending)

        assert saved("unsaved-outline-1.json")[0][0] == "Item 0!"
        os.remove("unsaved-outline-1.json")


def an_edit_just_before_an_export_is_saved_during_it():
    for ending in ENDINGS:
        with editing(SLOW_TO_EXPORT) as editor:
            editor.press(b"e!\r", 0.3)
            editor.press(b"E", 3)
            assert saved()[0][0] == "Item 0!"
            editor.end(ending)

        assert saved()[0][0] == "Item 0!" and not os.path.exists("unsaved-outline-1.json")


def an_export_leaves_time_for_a_rescue():
    expect_rescue(SLOW_TO_EXPORT, b"E")


def a_signal_abandons_an_export_and_leaves_no_file():
    with editing(SLOW_TO_EXPORT) as editor:
        editor.press(b"E", 1)
        assert editor.end(signal.SIGTERM) == -signal.SIGTERM

    assert os.listdir() == ["plan.json"]


def a_tick_is_saved_though_400_keys_are_waiting_behind_it():
    with editing(one_list(100_000)) as editor:
        editor.press(b" " + b"j" * 400, 2)
        editor.end(signal.SIGHUP)

    assert saved()[1] == ["Item 0"]


def whatever_is_waiting_the_change_before_it_is_soon_in_the_file():
    for name, backlog in BACKLOGS.items():
        with editing(LONG_LIST) as editor:
            # This leaves time for the edit and the save themselves, on a slow machine.
            editor.press(b"e!\rj" + backlog, 1.5)
            editor.end(signal.SIGKILL)

        assert saved()[0][0] == "Item 0!", name


def waiting_keys_leave_time_for_a_rescue():
    expect_rescue(LONG_LIST, b"j" + BACKLOGS["removals and undos"])


run_checks(
    [
        an_edit_just_before_an_export_is_saved_during_it,
        an_export_leaves_time_for_a_rescue,
        a_signal_abandons_an_export_and_leaves_no_file,
        a_tick_is_saved_though_400_keys_are_waiting_behind_it,
        whatever_is_waiting_the_change_before_it_is_soon_in_the_file,
        waiting_keys_leave_time_for_a_rescue,
    ],
    seconds=300,
)
