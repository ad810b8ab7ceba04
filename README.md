# Outliner
This is a keyboard outliner for the terminal, for planning projects that share some of their chores. An item can appear under several parents. Each appearance is a *mirror* of the same item, so a chore that you tick in one project is ticked in them all. Every branch shows how much of its work is done, and counts shared work once.

## A first outline
Build the program, and start it on a file that doesn't exist yet.

    stet build
    tmp/main plan.json

1. Press Enter, type `House` and press Enter.
2. Press Tab to indent. Type `Paint the hall` and `Buy brushes`, with Enter after each.
3. Press Shift-Tab to outdent, type `Garden` and press Enter.
4. Press Tab, type `Mow the lawn`, and press Enter twice to stop adding items.
5. Press `k` twice to go up to Buy brushes, and `m` to pick it up.
6. Press `G` to go to the last row, and `p` to put a mirror below it.
7. Press Space to tick the chore.

The top of the screen now looks like this. A ◇ marks the chore that both projects have, and the heading counts it once.

```
 Outline                                                               1/3 done
 ──────────────────────────────────────────────────────────────────────────────
 ▾ [-] House                                                     1/2 ━━━━━─────
 │   [ ] Paint the hall
 │   [x] ◇ Buy brushes
 ▾ [-] Garden                                                    1/2 ━━━━━─────
 │   [ ] Mow the lawn
 │   [x] ◇ Buy brushes
```

The outline is saved as it changes. Press `q` to quit, and then print it as indented text.

    $ tmp/main plan.json --export
    - [-] House (1/2)
      - [ ] Paint the hall
      - [x] Buy brushes
    - [-] Garden (1/2)
      - [ ] Mow the lawn
      - [x] Buy brushes (mirror of line 3)

## Everyday use
| To | Press |
|-|-|
| move around | the arrows or `h` `j` `k` `l`, `g`, `G`, Home, End, Page Up, Page Down |
| find an item, or list what's left to do | `/` |
| go to the item's next place | `n` |
| add an item below, above or inside | Enter or `o`, `O`, `a` |
| edit a title, or tick | `e`, Space |
| indent or outdent | Tab, Shift-Tab |
| move an item up or down | `K`, `J`, or Alt with an arrow |
| fold, zoom in or zoom out | `f`, `z`, `Z` or Esc |
| pick up an item to mirror, or cut it to move | `m`, `x` |
| put it below, above or inside | `p`, `P`, `i` |
| cancel a cut | `x` on the marked row |
| merge this item into the one that you picked up | `M` |
| remove this appearance | `d` or Delete |
| undo or redo | `u`, `U` or Ctrl-R |
| export the zoomed branch, or else everything | `E`, which writes a new `outline-N.txt` in the working folder |
| list the keys, or quit | `?`, `q` |

**Titles.** Enter keeps a title, and Esc cancels it. Ctrl-W deletes the word before the cursor, and Ctrl-Left and Ctrl-Right move by a word.

**Moving a row.** Press `x` in place of `m`. The row stays where it is, marked with a ✂, until you put it. Any further puts are mirrors.

**Merging.** If you typed a chore twice, pick up the one to keep, and press `M` on the duplicate. Each of the duplicate's places then shows the kept item, and its children go after the kept item's own. Its title and tick are gone.

**Finding.** `/` opens a list, which narrows as you type. An item matches if its title contains every word, in any order and any case. **Everything** covers the whole outline, whatever is folded or zoomed. **To do** has just the unticked tasks that the heading counts.

| In a list, to | Press |
|-|-|
| switch between Everything and To do | Tab |
| choose a line | Up, Down, Page Up, Page Down |
| go to the item | Enter |
| pick it up, so that `p` mirrors it where you were | Ctrl-G |
| tick or untick it | Ctrl-T |
| close the list | Esc |

**Saving.** A change is saved within about half a second. If a save fails, the screen says so. If another program overwrites or removes what you've saved, it says so after your next key. Whatever still can't be saved when you quit goes to a *rescue file*, a new `unsaved-outline-N.json` in the working folder, or is printed if that fails too. A rescue file has mode 600 from the start, so only you can read it. An export has the usual mode.

## Limits
**The file**
- The editor opens an ordinary file, a link to one, or a missing one. It refuses anything else, with exit code 1, before it takes the screen. `--export` can read a pipe too.
- The program checks the file just before it reads or replaces it. A pipe that's put there in that instant would still be read, and another program's write could be lost.

**The screen**
- The window has to be at least five lines high to show a row, or a line of a list. In a shorter one the keys still work, and what you type is kept.
- A cut's message never shortens its title. In 80 columns, a title that's wider than nine pushes out the end of how to put the row.

**Esc.** Esc and the key after it count as two keys, however close they are, but a terminal makes some of them ambiguous.
- Alt with a letter or Backspace is read as Esc and that key, so it cancels a title. So is Alt with an arrow, on a terminal that sends it as Esc and the arrow. There, use `K` and `J` to move an item.
- Esc followed at once by `[` or `O` may begin a key such as an arrow, and then doesn't count as Esc. Keys that were waiting while the program was busy count as coming at once.
- Esc followed at once by `P`, `]` or `_` and then by a key such as a digit looks like a terminal's reply. The Esc counts, but the characters right behind it are dropped. After Esc, `P` and a digit, the Esc can take a second to count, and keys that you type meanwhile can be dropped too.

**Very large outlines.** The program can fall behind your keys. Those that it hadn't reached when the terminal closed, or a signal ended it, may be lost. These times are for 100,000 items.
- Moving the cursor or typing a letter of a title takes about 1 ms, or 70 ms on an item that has 100,000 places.
- A letter in a list takes about 50 ms, or 150 ms if the titles are long and aren't ASCII.
- An edit takes about 25 ms, and a merge under 0.2 s. With 20 branches on the screen that each hold all of the tasks, an edit takes 0.2 to 0.3 s, and so does opening or canceling a new item's title.
- The export counts every branch, so it takes 15 s if 5,000 branches share the same 50,000 tasks.

## What's proved
`stet prove` proves these rules of the actions behind the keys, for every outline. It doesn't prove that an action finishes, or how soon.

- **Loops.** No item is ever inside itself, even through a mirror or in an outline that was read from a file.
- **Totals.** A branch's total is the number of distinct tasks in it, and its done count is how many of those are ticked.
- **Edits.** Each edit changes the outline and the cursor exactly as src/edit_rules.stet says, and is refused only where that says so. A mirror is the same item in all of its places. Removing an appearance, or cutting and putting it, leaves the others, though a row inside a mirrored branch is one appearance wherever it's shown. A removal leaves every finished branch finished. After a merge, the kept item has the places and the contents of both, and only the duplicate is gone.
- **Losses.** Only removing, merging, undo and redo can take an item out of the outline. For the Enter that ends a typed title, this is only tested. A removal takes nothing out but the row and what's under it.
- **The cursor.** It's always on a real row that no fold hides, unless there are no rows. Moving around, zooming, folding, picking up and jumping change no title, tick or place.
- **Lists.** A list has each matching item of the current outline exactly once, and nothing else. With no words, To do has a line for each task that's left in the zoomed branch. Enter lands on the chosen item, and `n` on another place of the selected one.
- **Undo.** Each edit is one undo step, and so is a title with the indenting done while it's typed, unless they change nothing. A refused edit changes nothing. Undo restores the outline, folds, cursor, zoom and held item exactly, wherever you've moved since, and redo restores what the edit made.
- **The file.** If the text that's written for an outline is read back, it gives the same titles, ticks, order, folds and mirrors. A save replaces only what this run has read or tried to write, trusting the standard library to check that, and nothing else overwrites or removes a file. `E` tries to save before it exports.
- **Crashes.** No action crashes, whether it moves the cursor, edits or undoes. That isn't proved of keeping a typed title, drawing, exporting, reading or saving. If one of those crashes while the screen is up, that key is dropped and the outline stays as it was.

## What's only tested
`stet test --thorough --scripts` runs the tests.

- The tests check that each key runs the right action, and that the screen shows the right rows, totals, marks, lists and cursor. They compare random sessions on small outlines with a plain model.
- They check which row a move or a jump goes to, whether a title matches the words, and the order of a list.
- They check scrolling, windows of any size, the messages, the timing of Esc, how typed text becomes a title, and the export.
- They check that the outline you're editing is the one that's loaded and saved, and that it's saved on time, even during an export or while keys are waiting. Saves are tried against a kill, a power loss, a failing disk, a second copy of the program and changes by other programs.
- They check that a file which the program wrote isn't refused, that a damaged file or a pipe is refused and left alone, and that a rescue file is private.
- The scripts in test/ run the built program on outlines of 100,000 items, and on mirrors of mirrors 1,000 levels deep.
