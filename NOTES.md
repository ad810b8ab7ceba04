# Notes

## Open questions
- **Is a branch a task too?** Here it isn't. A task is an item with nothing under it, and a branch is done when all of its tasks are. Ticking a branch ticks them all.
- **What does removing a line inside a mirrored branch do?** The branch is live, so the line leaves that branch everywhere the branch is shown. An appearance is an item's place under one parent, and the item's other places stay.
- **Should the export repeat a mirrored branch in full?** Here it's written once, and later appearances point to that line. Mirrors of mirrors can double the text at each level.

## Rules that must always hold
1. An item never ends up inside itself, even through a mirror.
2. A branch's total counts each distinct task once, however often it appears there.
3. A mirror is live: I see the same title, tick and contents in every place.
4. Removing one appearance leaves the others.
5. Undo puts back exactly what I had, in its exact position.
6. My outline comes back from its file as I left it, with its mirrors intact, and a save never destroys other work.
