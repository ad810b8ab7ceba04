# Notes

## Rules that must always hold
1. An item never ends up inside itself, even through a mirror.
2. A branch's total counts each distinct task once, however often it appears there.
3. A mirror is live: I see the same title, tick and contents in every place.
4. Removing one appearance leaves the others. So does the put of a cut, which moves exactly the appearance that I marked.
5. Undo puts back exactly what I had, in its exact position.
6. Only removing, merging, undo and redo can take an item out of my outline.
7. Removing a row from a finished branch leaves that branch finished.
8. A merge loses the duplicate and nothing else. The kept item has the places of both, and whatever was under either.
9. A list shows each matching item exactly once, however many places it has, and nothing else. With no words, To do has exactly as many lines as the heading has tasks left.
10. A jump lands on the item that I chose, and changes no title, tick or place.
11. A title that I cancel by Esc never replaces the good one, however soon the next key comes, unless that's `[` or `O`.
12. A change that the program has made is saved within about half a second, even if an export or more keys follow it. My outline comes back from its file as I left it, with its mirrors intact, and a save never destroys other work.
13. No other user can read a rescue file.

## Other rules

### The outline
- Only an item with no children is a task. A branch is done when all of its tasks are. Space on a branch ticks them all, or clears them if they were all done.
- An appearance is an item's place under one parent. No appearance is the original, and an item may appear twice under one parent.
- The rows inside a mirrored branch are shared, so folding, cutting or removing one shows wherever that branch does.
- Each appearance has its own fold, which it keeps when it's moved. A new mirror starts open, and putting an item inside a folded row opens that row.
- An item keeps its own tick while it has children, and shows it again once they're gone. But a branch that showed `[x]` stays ticked, in the same undo step, if a removal or the put of a cut empties it. Shift-Tab doesn't do that, since indenting a done task and outdenting it again mustn't tick its neighbor.
- An item can't be outdented out of the zoomed branch, and moving up or down stops at the ends of its branch.
- After a removal, the cursor goes to the next sibling, or else the one before, or else the parent.
- A title is one line. It's trimmed, and each control character or direction mark becomes a space.
- Esc, a blank title or the end of the program, as by Ctrl-C or a closed terminal, discards a title that's being typed, along with any indenting done meanwhile. Half of an edit shouldn't replace a good title.
- Folding, zooming, picking up, cutting, searching and jumping aren't undo steps, and don't end redoing, but undo and redo put back the folds, the cursor, the zoom and what was held at that edit. Undo has no limit.
- Moving the cursor and typing a title keep up with 30 keys a second, even with 20 branches of 100,000 tasks on the screen.

### Cuts and merges
- The mark of a cut follows its appearance until it's put or canceled, or until `x` on another row, `m` or Ctrl-G replaces it. Nothing is held after a cancel. A marked row that's removed, alone or with its branch, is still held, so a put or a merge brings it back.
- The put of a cut takes the cursor with the row. Just above or below itself, the row stays in place, but that's still an undo step and the cut ends. A put inside itself is refused, and the row stays marked.
- A merge shows the kept item in each of the duplicate's places, in the same position and with the same fold, even under a parent that already has it or if it had been removed. The children keep their order and their folds. The kept item keeps its own tick, though an open task shows `[x]` once a finished branch is merged into it. The cursor and the zoom stay, and the kept item is still held, as a mirror.
- `M` changes nothing, and says why, with nothing held, with a row marked ✂, with no row selected, on the held item itself, or if either item is inside the other.
- In 80 columns or more, a merge's or a removal's message shows the start of both titles, and how to undo. A title is shortened at its end, with `…`, only if the message wouldn't fit. The two share the room equally, unless one needs less. In a narrower window neither is cut below ten columns, and the message then loses its end.

### Lists and jumps
- `/` always starts in Everything, with no words. Everything leaves out what has been removed. Zoomed into a task, the heading counts that task, so To do lists it.
- Words match an item's own title, even inside a longer word. Nothing is a wildcard. `STRASSE` finds Straße. Accents count, but not whether one was typed as one character or two.
- An item's row is its first in the zoomed branch, as if nothing were folded, or else its first in the whole outline. The zoomed item has no row in its own branch. A list has the items with a row in the zoomed branch first, and each group is in the order of its rows.
- A line names the branches above its row, from the top level down. If it's too wide, they're shortened from the far end, and the title is shortened only once they're gone.
- Changing the words or the list chooses the first line. Ctrl-T is the same edit as Space, and neither it nor Ctrl-G moves the cursor or the zoom. If Ctrl-T takes the item off the list, the next line is chosen, or else the one before. With nothing found, Enter, Ctrl-G and Ctrl-T do nothing.
- A jump opens just the folds that hide its row, and keeps what's held or cut. If that row isn't in the zoomed branch, it ends the whole zoom.
- `n` jumps through an item's places in the order of their first rows in the whole outline, whatever the zoom, and from the last round to the first. A place's row is chosen as an item's is.

### Files
- The outline and its folds are saved, but not the cursor, the zoom, what's held or cut, or the undo history. A change is saved at once before an export, before Ctrl-Z suspends the program, and at the end.
- A file that's missing or empty, or a link to a missing one, starts a new outline, and isn't written until there's a change.
- A save fails if another program has changed the file, or put a pipe or a device in its place, even if all of my work had been saved. Quitting then keeps mine in a new file, which may be a spare copy, as when a second outliner built on my work. A run that hasn't changed the outline says nothing, and leaves no file.
- A file is refused, and left alone, if it has a loop, an unknown field, a repeated or missing id, an item with no place or a control character in a title.
- The export includes what's folded, and writes a mirrored branch once. Each repeat of an item is one line that ends with `(mirror of line N)`. A signal or a closed terminal abandons an export that's still being worked out, and it leaves no file.
- The exit code is 0 after `q`, 130 after Ctrl-C, 2 for a wrong command line, and 1 if there's no terminal or the file can't be read or saved.
