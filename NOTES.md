# Notes

## Open questions
- Should a cut's message shorten its title too? In 80 columns, a title of more than nine pushes out the end of how to put the row. It's left whole, since making room would shorten nearly every title.

## Rules that must always hold
1. An item never ends up inside itself, even through a mirror.
2. A branch's total counts each distinct task once, however often it appears there.
3. A mirror is live: I see the same title, tick and contents in every place.
4. Removing one appearance leaves the others.
5. Undo puts back exactly what I had, in its exact position.
6. My outline comes back from its file as I left it, with its mirrors intact, and a save never destroys other work.
7. Only removing, merging, undo and redo can take an item out of my outline.
8. The put of a cut moves exactly the appearance that I marked, and leaves the item's other places alone.
9. Removing a row from a finished branch leaves that branch finished.
10. A list shows each matching item exactly once, however many places it has, and nothing else.
11. With no words, To do has exactly as many lines as the heading has tasks left.
12. A jump lands on the item that I chose, and changes no title, tick or place.
13. After a merge, the duplicate is nowhere in my outline, and the kept item has the places of both.
14. A merge loses nothing but the duplicate itself. Whatever was under either item is now under the kept one.
15. A title that I cancel by Esc never replaces the good one, however soon the next key comes, unless that's `[` or `O`.
16. A change that the program has made is saved within about half a second, even if an export or more keys follow it.
17. No other user can read a rescue file.

## Other rules
- Only an item with no children is a task. A branch is done when all of its tasks are.
- An appearance is an item's place under one parent. No appearance is the original, and an item may appear twice under one parent.
- Removing a line inside a mirrored branch removes it wherever that branch is shown. The item's other places stay.
- When a removal, or the put of a cut, leaves a branch with no children, and it showed `[x]` just before, it stays ticked, in all of its places and in the same undo step.
- Otherwise an item keeps its own tick while it has children, and shows it again once they're gone. That's so after Shift-Tab too, since indenting a done task and outdenting it again mustn't tick its neighbour.
- Space on a branch ticks all of its tasks, or clears them if they were all done.
- Each appearance has its own fold. The rows inside a mirrored branch are shared, and so are their folds.
- Folds are saved. The cursor, the zoom, the held item, the mark of a cut and the undo history aren't.
- Folding, zooming, picking up, cutting, searching and jumping aren't undo steps, and don't end redoing, but undo and redo put back the folds, the cursor, the zoom and what was held at that edit. Undo has no limit.
- An item can't be outdented out of the zoomed branch, and moving up or down stops at the ends of its branch.
- The mark of a cut follows its appearance through other edits, folds and zooms. Inside a mirrored branch, it shows wherever that branch does. `x` on the marked row cancels the cut, and nothing is held. `x` on another row, `m`, or Ctrl-G in a list replaces the cut, and the first row only loses its mark. Searching and jumping keep what's held or cut.
- The put of a cut is one undo step, and the cursor goes with the row. That's so even just above or below itself, where the row stays in place and the cut ends. A put inside itself is refused, and it stays marked.
- A marked row that's removed, alone or with its branch, is still held, and a put brings it back.
- A row keeps its fold when it's moved, or cut and put. A new mirror starts open, and so does each put after a cut's first. Putting an item inside a folded row opens that row.
- A merge shows the kept item in each of the duplicate's places, in the same position and with the same fold, even under a parent that already has it. The duplicate's children go after the kept item's own, in their order and with their folds.
- The kept item keeps its title and its own tick, whatever the duplicate's were. If it had been removed, the merge brings it back.
- A merge is one undo step, and its message names both titles. The cursor and the zoom stay. The kept item is still held, and a put after that is a new mirror.
- In 80 columns or more, a merge's or a removal's message shows the start of both titles, and how to undo. A title is shortened at its end, with `…`, only if the message wouldn't fit. The two share the room equally, unless one needs less. In a narrower window neither is cut below ten columns, and the message then loses its end.
- `M` changes nothing, and says why, with nothing held, with a row marked ✂, with no row selected, on the held item itself, or if either item is inside the other. A marked row that's been removed, alone or with its branch, shows no ✂, so it can be the kept item.
- After a removal, the cursor goes to the next sibling, or else the one before, or else the parent.
- `/` always starts in Everything, with no words. Everything leaves out what has been removed. Zoomed into a task, the heading counts that task, so To do lists it.
- An item matches if its own title contains every word, in any order, even inside a longer word. Nothing is a wildcard. Case is ignored, so `STRASSE` finds Straße. Accents count, but not whether one was typed as one character or two.
- An item's row is its first in the zoomed branch, as if nothing were folded, or else its first in the whole outline. The zoomed item has no row in its own branch. A list has the items with a row in the zoomed branch first, and each group is in the order of its rows.
- A line names the branches above its row, from the top level down. If it's too wide, they're shortened from the far end, and the title is shortened only once they're gone.
- A jump opens just the folds that hide its row. If that row isn't in the zoomed branch, it ends the whole zoom.
- In a list, changing the words or the list chooses the first line. If Ctrl-T takes the item off the list, the next line is chosen, or else the one before. With nothing found, Enter, Ctrl-G and Ctrl-T do nothing.
- `n` goes through an item's places in the order of their first rows in the whole outline, whatever the zoom, and from the last round to the first. A place's row is chosen as an item's is.
- Moving the cursor and typing a title keep up with 30 keys a second, even with 20 branches of 100,000 tasks on the screen.
- A title is one line. It's trimmed, and each control character or direction mark becomes a space.
- Esc, a blank title or the end of the program, as by Ctrl-C or a closed terminal, discards a title that's being typed, along with any indenting done meanwhile. Half of an edit shouldn't replace a good title.
- A change is also saved before an export begins, before Ctrl-Z suspends the program, and at the end. A file that's missing or empty starts a new outline, and isn't written until there's a change.
- Another program's change to the file counts as a failed save even if all of my work had been saved, so quitting keeps mine in a new file. That may be a spare copy, as when a second outliner built on my work. A run that hasn't changed the outline says nothing, and leaves no file.
- A link to a missing file counts as a missing file. If the file is replaced by a pipe or a device while it's being edited, that's a failed save.
- A file is refused, and left alone, if it has a loop, an unknown field, a repeated or missing id, an item with no place or a control character in a title.
- The export includes what's folded, and writes a mirrored branch once. Each repeat of an item is one line that ends with `(mirror of line N)`.
- A signal or a closed terminal abandons an export that's still being worked out, and it leaves no file.
- The exit code is 0 after `q`, 130 after Ctrl-C, 2 for a wrong command line, and 1 if there's no terminal or the file can't be read or saved.
