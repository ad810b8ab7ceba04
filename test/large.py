#!/usr/bin/env python3
"""Edits and exports large and awkward outlines with the built program, $PROGRAM."""
from outlines import one_list, outline, sharing, sharing_children
from terminal import editing, exported, run_checks

# Only what has changed is drawn, so this Ctrl-L asks for the whole screen.
REDRAW = b"\x0c"

# Each of these 100 projects has 1,000 tasks of its own, and they all share item 0.
PROJECTS = range(1, 101)
PROJECT_CHILDREN = (
    [[]]
    + [[0, *range(project * 1000 - 899, project * 1000 + 101)] for project in PROJECTS]
    + [[]] * 100_000
)

# Each level holds the next one twice, so item 1000 has 2^1000 appearances under item 0.
LEVEL_CHILDREN = [[id + 1, id + 1] for id in range(1000)] + [[]]


def edit(text, timed=(), then=b""):
    """Opens an outline, types each of `timed`, types the keys in `then`, and quits.

    Each of `timed` has keys, the text that they bring up and a time limit.
    """
    with editing(text) as editor:
        for keys, shown, seconds in timed:
            editor.expect_within(seconds, keys + REDRAW, shown)

        editor.press(then)
        assert editor.quit() == 0


def exported_lines():
    return exported().splitlines()


def a_chore_that_100_projects_share_is_ticked_and_unticked_and_ends_up_done():
    edit(outline(PROJECTS, PROJECT_CHILDREN), then=b"j" + b" " * 11)
    lines = exported_lines()
    assert len(lines) == 100_200
    assert sum(line.endswith("(1/1001)") for line in lines) == 100


def a_list_of_100_000_to_dos_keeps_up_with_each_letter():
    projects = [range(id, id + 1000) for id in range(100, 100_100, 1000)]
    steps = [
        (b"/", "100,100 found"),
        (b"\t", "100,000 found"),
        (b"9", "40,951 found"),
        (b"9", "3,691 found"),
        (b"9", "280 found"),
        (b"\x14", "279 found"),
        (b"\r", "q quit"),
    ]
    timed = [(keys, shown, 0.5) for keys, shown in steps]
    edit(outline(range(100), projects + [[]] * 100_000), timed)
    assert [line for line in exported_lines() if "[x]" in line] == ["  - [x] Item 999"]


def the_last_of_1000_levels_of_mirrors_is_ticked_and_then_moved():
    edit(outline([0], LEVEL_CHILDREN), then=b"G kdu")
    lines = exported_lines()
    assert len(lines) == 2001 and lines[0] == "- [x] Item 0 (1/1)"

    # After a restart, one of its two rows is removed, and the other is moved to the top.
    with open("plan.json") as file:
        ticked = file.read()

    edit(ticked, then=b"GdxgP")
    lines = exported_lines()
    assert len(lines) == 2000 and lines[:2] == ["- [x] Item 1000", "- [x] Item 0 (1/1)"]


def a_task_under_1000_folded_levels_is_found_once_and_jumped_to():
    timed = [(b"/needle", "needle", 1), (b"", " 1 found", 1), (b"\r", "Also in", 1)]
    edit(outline([0], LEVEL_CHILDREN, {1000: "Needle"}, folded=True), timed, then=b"ne!\r")
    assert exported_lines()[1000].strip() == "- [ ] Needle!"


def a_list_has_checkboxes_to_work_out_for_5000_branches_that_share_their_tasks():
    titles = {id: "Branch" for id in range(5000)}
    timed = [(b"/", "55,001 found", 1), (b"b", " 5,000 found", 1)]
    edit(sharing(5000, 50_000, titles), timed, then=b"\r")


def rows_are_moved_in_one_list_of_100_000_tasks():
    edit(one_list(100_000), then=b"GK\tgxGp")
    lines = exported_lines()
    assert lines[-4:-1] == ["- [ ] Item 99997 (0/1)", "  - [ ] Item 99999", "- [ ] Item 99998"]
    assert (lines[0], lines[-1]) == ("- [ ] Item 1", "- [ ] Item 0")


def a_chore_that_100_projects_share_is_merged_into_one_at_the_top_level():
    titles = {0: "Get paint", 100_101: "Buy paint"}
    timed = [(b"mjj", "0/100002 done", 5), (b"M", "0/100001 done", 1)]
    edit(outline([100_101, *PROJECTS], PROJECT_CHILDREN + [[]], titles), timed)
    lines = exported_lines()
    assert sum("Buy paint" in line for line in lines) == 101
    assert not any("Get paint" in line for line in lines)


def a_duplicate_with_a_place_in_each_of_100_000_branches_is_merged():
    timed = [(b"mjj", "0/2 done", 5), (b"M", "0/1 done", 1)]
    edit(outline([0, *range(2, 100_002)], [[], []] + [[1]] * 100_000), timed)
    assert sum("Item 0 " in line for line in exported_lines()) == 100_000


def two_lists_of_50_000_tasks_are_merged():
    children = [range(2, 50_002), range(50_002, 100_002)] + [[]] * 100_000
    timed = [(b"mj", "0/100000 done", 5), (b"M", "Merged", 1)]
    edit(outline([0, 1], children, folded=True), timed)
    assert exported_lines()[1:-1] == [f"  - [ ] Item {id}" for id in range(2, 100_002)]


def the_last_of_1000_levels_is_merged_into_a_task_and_then_the_first_cannot_be():
    timed = [(b"mG", "0/2 done", 5), (b"M", "0/1 done", 1), (b"gjM", "inside itself", 1)]
    edit(outline([1001, 0], LEVEL_CHILDREN + [[]]), timed)
    assert exported_lines()[1001].strip() == "- [ ] Item 1001 (mirror of line 1)"


def the_50_000_tasks_that_5000_branches_share_go_to_another_item():
    timed = [(b"mjj", "0/50001 done", 5), (b"M", "0/50000 done", 1)]
    edit(outline([55_001, *range(5000)], sharing_children(5000, 50_000) + [[]]), timed)


run_checks(
    [
        a_chore_that_100_projects_share_is_ticked_and_unticked_and_ends_up_done,
        a_list_of_100_000_to_dos_keeps_up_with_each_letter,
        the_last_of_1000_levels_of_mirrors_is_ticked_and_then_moved,
        a_task_under_1000_folded_levels_is_found_once_and_jumped_to,
        a_list_has_checkboxes_to_work_out_for_5000_branches_that_share_their_tasks,
        rows_are_moved_in_one_list_of_100_000_tasks,
        a_chore_that_100_projects_share_is_merged_into_one_at_the_top_level,
        a_duplicate_with_a_place_in_each_of_100_000_branches_is_merged,
        two_lists_of_50_000_tasks_are_merged,
        the_last_of_1000_levels_is_merged_into_a_task_and_then_the_first_cannot_be,
        the_50_000_tasks_that_5000_branches_share_go_to_another_item,
    ],
    seconds=120,
)
