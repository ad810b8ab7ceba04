#!/usr/bin/env python3
"""Checks that the built program, $PROGRAM, keeps up with 30 keys a second on large outlines."""
import signal

from outlines import one_list, outline, saved, sharing
from terminal import editing, run_checks

LARGE_BRANCHES = sharing(20, 100_000, folded=True)


def a_title_is_saved_after_j_has_been_held_for_five_seconds():
    with editing(LARGE_BRANCHES) as editor:
        for key in b" " + b"j" * 150 + b"e!\r":
            editor.press(bytes([key]), 1 / 30)

        editor.press(b"", 2)
        editor.end(signal.SIGHUP)

    titles, ticked = saved()
    assert titles[19] == "Item 19!" and len(ticked) == 100_000


def a_title_is_canceled_at_five_keys_a_second():
    with editing(LARGE_BRANCHES) as editor:
        for key in b"e\x15Bu\x1bjoMilk\r":
            editor.press(bytes([key]), 0.5 if key == 0x1B else 0.2)

        editor.press(b"", 2)
        editor.end(signal.SIGHUP)

    assert saved()[0][:3] == ["Item 0", "Item 1", "Milk"]


def moving_and_typing_keep_up_whatever_the_screen_has_to_count():
    tasks = [[]] * 100_000
    differing = [[20, id + 21] for id in range(20)] + [range(21, 100_021)] + tasks
    shapes = {
        "branches that share their tasks": LARGE_BRANCHES,
        "branches that differ": outline(range(20), differing, folded=True),
        "many branches": sharing(5000, 50_000, folded=True),
        "a list": one_list(100_000),
        "a list of mirrors": outline([0, 1], [range(2, 100_002)] * 2 + tasks),
        "a chain": outline([0], [[id + 1] for id in range(100_000)] + [[]]),
    }
    moves = b"j" * 75 + b"k" * 75
    folds = b"lh" * 75
    a_title = b"lle" + b"x" * 150 + b"\x1b"
    lines_of_a_list = b"/" + b"\x1b[B" * 150 + b"\x1b"
    for shape, text in shapes.items():
        print(f" {shape}")
        with editing(text) as editor:
            for keys in [moves, folds, a_title, lines_of_a_list]:
                # The help shows when the keys before it have been handled.
                editor.expect_within(150 / 30, keys + b"?", "closes")
                editor.press(b"?", 0.1)


run_checks(
    [
        a_title_is_saved_after_j_has_been_held_for_five_seconds,
        a_title_is_canceled_at_five_keys_a_second,
        moving_and_typing_keep_up_whatever_the_screen_has_to_count,
    ],
    seconds=300,
)
