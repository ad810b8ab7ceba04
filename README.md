# Outliner
A keyboard outliner for the terminal, in which one item can live under several parents. Each branch shows how much of its work is done, and counts shared work once.

```
 Outline                                                     1/4 done
 ────────────────────────────────────────────────────────────────────
 ▾ [-] House                                           1/3 ━━━───────
 │   [ ] Paint the hall
 │ ▾ [-] ◇ Hardware store                              1/2 ━━━━━─────
 │ │   [ ] Brushes
 │ │   [x] Bin bags
 ▾ [-] Garden                                          1/3 ━━━───────
 │   [ ] Mow the lawn
 │ ▸ [-] ◇ Hardware store                              1/2 ━━━━━─────
```

## Running it
    stet build
    tmp/main plan.json             # edit the outline, which is saved as it changes
    tmp/main plan.json --export    # print it as indented text

To be edited, the file has to be an ordinary one, a link to one, or missing. Anything else is refused, with exit code 1, before the screen is taken. `--export` can read a pipe too.

Press Enter, and type a list with Enter after each title. Tab and Shift-Tab indent as you type, and Enter on a blank line ends the list. To mirror an item, press `m` on it, go somewhere else and press `p`. A ◇ marks an item that has several places. To move a row, press `x` in place of `m`. It stays where it is, marked with a ✂, until you put it, and any further puts are mirrors.

If you typed a chore twice, pick up the one to keep, by `m` or Ctrl-G, and press `M` on the duplicate. Each of the duplicate's places then shows the kept item, and its children go after the kept item's own. Its title and tick are gone. Two items can't be merged if one is inside the other.

| To | Press |
|-|-|
| move around | the arrows or `h` `j` `k` `l`, `g`, `G`, Home, End, Page Up, Page Down |
| find an item, or list what's left to do | `/` |
| go to the item's next place | `n` |
| add an item below, above or inside | Enter or `o`, `O`, `a` |
| edit a title, or tick | `e`, Space |
| indent or outdent | Tab, Shift-Tab |
| move an item up or down | `K`, `J`, or Alt with an arrow |
| fold, zoom in or zoom out | `f`, `z`, `Z` or Esc |
| pick up an item to mirror, or cut it to move | `m`, `x` |
| put it below, above or inside | `p`, `P`, `i` |
| cancel a cut | `x` on the marked row |
| merge this item into the one that you picked up | `M` |
| remove this appearance | `d` or Delete |
| undo or redo | `u`, `U` or Ctrl-R |
| export the zoomed branch, or else everything | `E`, which writes a new `outline-N.txt` in the working folder |
| list the keys, or quit | `?`, `q` |

`/` opens a list, which narrows as you type. An item matches if its title contains every word, in any order and any case. Each has one line, with the branches above it. **Everything** covers the whole outline, whatever is folded or zoomed, and starts with what's in the zoomed branch. **To do** has just the unticked tasks that the heading counts.

| In a list, to | Press |
|-|-|
| switch between Everything and To do | Tab |
| choose a line | Up, Down, Page Up, Page Down |
| go to the item | Enter |
| pick it up, so that `p` mirrors it where you were | Ctrl-G |
| tick or untick it | Ctrl-T |
| close the list | Esc |

Esc and the key after it are two keys, however close, in a title, a list, the help and the outline. That has these limits:
- Alt with a letter or Backspace is read as Esc and that key, so it cancels a title. So is Alt with an arrow, on a terminal that sends it as Esc and the arrow. There, use `K` and `J` to move an item.
- Esc followed at once by `[` or `O` may begin a key such as an arrow, and then doesn't count as Esc. Keys that were waiting while the program was busy count as coming at once.
- Esc followed at once by `P`, `]` or `_` and then by a key such as a digit looks like a terminal's reply. The Esc counts, but the characters right behind it are dropped.

To edit a title by words, press Ctrl-W to delete the word before the cursor, and Ctrl-Left or Ctrl-Right to move by one.

The window has to be at least five lines high to show a row, or a line of a list. In a shorter one the keys still work, and what you type is kept.

A cut's message doesn't shorten its title. In 80 columns, a title that's wider than nine pushes out the end of how to put the row.

A change is saved within about half a second, even if an export or more keys follow it. On a very large outline the program can fall behind your keys, and those that it hadn't reached when the terminal closed, or a signal ended it, may be lost.

If a save fails, the screen says so. If another program overwrites or removes what you've saved, it says so after your next key. Whatever still can't be saved when you quit goes to a new `unsaved-outline-N.json` in the working folder, or is printed if that fails too. That file is private to you, with mode 600, from the moment that it exists. An export has the usual mode of a new file.

## What's proved
These rules are proved of the actions behind the keys. That each key runs its action, that the screen shows the result, and that the result gets saved are only tested.

**The outline** (src/outline.stet, src/progress.stet, src/tally.stet)
- No item is ever inside itself, even through a mirror or in an outline that was read from a file.
- A branch's total is the number of distinct tasks in it, and its done count is how many of those are ticked. It's complete just when all of them are.
- A total that the screen keeps from one key to the next is right for the outline that was last tallied. That this is the one on the screen, and that the places kept with it are right, is only tested.

**Each edit** (src/edit_rules.stet, src/page.stet)
- Adding, renaming, ticking, indenting, outdenting, moving, removing, putting and merging each change the outline and move the cursor exactly as src/edit_rules.stet says.
- An edit is refused only if it has nothing to act on, has nowhere to go or would put an item inside itself, or if it's a merge while a row is marked ✂.
- A mirror is a link to the same item, so a new title, a tick or a new child is there in all of its places.
- `d` removes just the appearance under the cursor. Nothing else drops out of the outline but what's under it, and not even that if the item has another place. A row inside a mirrored branch is one appearance, so it goes from everywhere that the branch is shown.
- After a merge, the duplicate is nowhere in the outline, and the kept item has the places of both, each with its position and fold.
- A merge loses nothing but the duplicate itself. Whatever was under either item is under the kept one, with the kept item's own children first.
- A merge leaves every other item its own title and tick. But a branch's checkbox comes from its tasks, so an open task shows `[x]` once a finished branch is merged into it.
- Only removing, merging, undo and redo can take an item out of the outline. For the Enter that ends a typed title, this is only tested.
- Removing a row leaves every finished branch finished. If you remove a finished branch's last row, or cut it and put it elsewhere, the branch becomes a ticked task. No other item's own tick changes.
- A move neither loses nor copies an appearance, and keeps its fold.
- A cut changes nothing in the outline, and its mark follows the appearance through every edit. Its put moves just that appearance, with the fold that it has by then, and leaves the item's other places alone.
- The cursor is always on a real row that no fold hides, unless there are no rows to show. The rows that are picked for drawing include it, if there's room for any.
- Moving around, zooming, folding and picking up change no title, tick or place. Which row they go to, and which they fold, is only tested.

**Finding and jumping** (src/search.stet, src/first_rows.stet, src/page.stet, src/app.stet)
- A list has each matching item exactly once, however many places it has, and nothing else. It's always made from the outline and the zoom as they are now. Whether a title matches the words, and the order of the lines, is only tested.
- With no words, To do has exactly as many lines as the zoomed branch has tasks left.
- Enter lands on the chosen item, and `n` on another place of the selected one. `n` is refused only if there's no other. Which of the rows or places they go to is only tested.
- A jump changes no title, tick or place, and keeps what's held or cut. It opens just the folds that hid its row, and ends the zoom only if that row is outside the zoomed branch.
- Ctrl-G picks up the chosen item, and Ctrl-T ticks it by the same rule as Space, in one undo step. Neither moves the cursor or the zoom. Nothing else in a list adds an undo step or ends redoing, and nor does `n`.

**Undo** (src/app.stet, src/history.stet)
- Each edit is one undo step, and a refused edit changes nothing. A title and the indenting done while it's typed are one step together, or none if they change nothing. No other action adds a step.
- Undo restores the outline, folds, cursor, zoom and held item exactly as they were before the edit, wherever you've moved since, and redo restores what the edit made.

**The file** (src/saved.stet, src/storage.stet, src/main.stet)
- Reading the text that's written for an outline gives the same titles, ticks, order, folds and mirrors. Only the check for an item inside itself could refuse that text. That this check raises no false alarm, and that reading doesn't crash, is only tested.
- Once a run has written the file, a save reports success only if it writes the outline again or finds it still there. What's proved is that it compares the file with the text that it remembers. That this text is what it last saved is only tested.
- A save replaces the file only if it still holds what this run has read or tried to write. Nothing else in the program overwrites or removes a file. The standard library is trusted to make that check just before the write, and another program's write in between could be lost.
- A rescue file is made only by the standard library's call for a new private file. That its mode is then 600 is only tested.
- `E` tries to save the outline before it begins to export it.
- Before the editor reads the file, it checks that it isn't a pipe, a socket or a device. One that's put there just after the check would still be read. That a save refuses to replace one is only tested.

No action crashes, whether it moves the cursor, edits or undoes. That isn't proved of keeping a typed title, drawing, exporting, reading or saving. If one of those crashes while the screen is up, that key is dropped and the outline stays as it was. No proof says that an action finishes, or how soon.

## What's only tested
- That each key calls the right action, and that the screen shows the right rows, totals, marks, lists and cursor. Random keys are compared with a plain model that has its own folds, cursor, zoom, lists and history (src/model.tests). Runs go to 500 steps or so, and those skip any step that would give a branch over 300 rows.
- That Esc does the same however soon the next key comes.
- That keys do the same in a window of any size, apart from Page Up and Page Down.
- Scrolling, which line of a list is chosen, how a wide line or message is shortened, the messages, how typed text becomes a title, and the export.
- When a save happens, and that the program loads and saves the outline that you're editing. That a save survives a kill, a power loss, a failing disk and a second copy of the program, and that the next save makes up for one that failed. That neither an export nor waiting keys hold up a save or a rescue (test/busy.py).
- That a damaged file is refused and left alone, and the exit code for a pipe.
- Outlines of 100,000 items, and mirrors of mirrors 1,000 levels deep. With 100,000, moving the cursor or typing a letter of a title takes about 1 ms, or 70 ms on an item that has 100,000 places, and an edit takes about 25 ms. A letter in a list takes about 50 ms with 100,000, or 150 ms if their titles are long and aren't ASCII. A merge takes under 0.2 s, even if the duplicate has 100,000 places. After an edit, each branch on the screen is counted afresh, so with 20 that each hold 100,000 tasks, an edit takes 0.2 to 0.3 s. So does opening or canceling a new item's title. The export counts every branch, so it takes 15 s if 5,000 branches share the same 50,000 tasks.
