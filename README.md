# Outliner
A keyboard outliner for the terminal, in which one item can live under several parents. Each branch shows how much of its work is done, and counts shared work once.

```
 Outline                                                     1/4 done
 ────────────────────────────────────────────────────────────────────
 ▾ [-] House                                           1/3 ━━━───────
 │   [ ] Paint the hall
 │ ▾ [-] ◇ Hardware store                              1/2 ━━━━━─────
 │ │   [ ] Brushes
 │ │   [x] Bin bags
 ▾ [-] Garden                                          1/3 ━━━───────
 │   [ ] Mow the lawn
 │ ▸ [-] ◇ Hardware store                              1/2 ━━━━━─────
```

## Running it
    stet build
    tmp/main plan.json             # edit the outline, which is saved as it changes
    tmp/main plan.json --export    # print it as indented text

Press Enter, and type a list with Enter after each title. Tab and Shift-Tab indent as you type, and Enter on a blank line ends the list. To mirror an item, press `m` on it, go somewhere else and press `p`. A ◇ marks an item that has several places.

| To | Press |
|-|-|
| move around | the arrows or `h` `j` `k` `l`, `g`, `G`, Home, End, Page Up, Page Down |
| add an item below, above or inside | Enter or `o`, `O`, `a` |
| edit a title, or tick | `e`, Space |
| indent or outdent | Tab, Shift-Tab |
| move an item up or down | `K`, `J`, or Alt with an arrow |
| fold, zoom in or zoom out | `f`, `z`, `Z` or Esc |
| pick up an item to mirror, or cut it to move | `m`, `x` |
| put it below, above or inside | `p`, `P`, `i` |
| remove this appearance | `d` or Delete |
| undo or redo | `u`, `U` or Ctrl-R |
| export the zoomed branch, or else everything | `E`, which writes a new `outline-N.txt` in the working folder |
| list the keys, or quit | `?`, `q` |

If a save fails, or another program has changed the file, the screen says so. Whatever still can't be saved when you quit goes to a new `unsaved-outline-N.json` in the working folder, or is printed if that fails too.

## What's proved
- No item is ever inside itself, even through a mirror or in an outline that was read from a file. A new link is refused as a loop only if it would make one. (src/outline.stet)
- A branch's total is the number of distinct tasks in it, and its done count is how many of those are ticked. (src/progress.stet)
- Removing a link changes no other link and no item's title or tick. Finding the link that the cursor is on is only tested. (src/outline.stet)
- Undo restores the outline, folds, cursor and zoom exactly as they were before the last recorded step, wherever you've moved since, and redo restores what that step made. That each edit is recorded as one step is only tested. (src/history.stet)

These cover calls that return. Indexes are checked at run time, and if one is ever wrong, that key is dropped and the outline stays as it was.

## What's only tested
- Adding, moving, ticking and mirroring, and that mirrors stay live, against a plain model on random sequences of actions.
- The screen, the keys and the export.
- That an outline comes back from its file, and that a save survives a kill, a power loss, a failing disk and a second copy of the program.
- Outlines of 100,000 items, and mirrors of mirrors 1,000 levels deep. A key takes about 3 ms with 10,000 items, and 30 to 40 ms with 100,000.
