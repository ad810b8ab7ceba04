# Reviews

## 2027-01-06, at d79f978
I found three bugs. The first two lose work, but only on very large outlines. I saw no wrong total, loop, lost mirror or panic.

I ran the built program in a terminal, and tried:
- Merges of tasks, branches and nested items, with undo and redo, and the same merge twice.
- Pastes, long and wide titles, and searches in several scripts.
- Damaged files, odd file names, links, a missing folder, a file that's cut short or replaced while it's open, and two copies of the program on one file.
- 100,000 items as one list, as one branch, as a chain and as the places of one task, and 1,000 levels of mirrors.
- 120 runs of 600 random keys, in windows from 1×1 to 80×24, each ended by closing the terminal. These looked only for a panic or an unreadable file.

### Bugs
Bugs 1 and 2 use outlines that README.md gives, in an 80×24 window. This writes one in which B branches share the same T tasks:

```python
import json
B, T = 5_000, 50_000  # 20, 100_000 for bug 2
links = lambda ids: [{"id": id, "folded": B == 20} for id in ids]
children = [[B]] * B + [range(B + 1, B + 1 + T)] + [[]] * T
items = [{"id": id, "title": f"Item {id}", "children": links(ids)} for id, ids in enumerate(children)]
with open("plan.json", "w") as file:
    json.dump({"top": links(range(B)), "items": items}, file)
```

**1. An edit just before a long export is lost if the terminal is closed during it.**
- Input: 5,000 branches that share 50,000 tasks. Press `e`, type `!` and press Enter. Press `E` 0.3 s later. After another 3 s, close the terminal, or send SIGTERM.
- Right answer: the file has `Item 0!`. NOTES.md says that a change is saved within about half a second, and at the end.
- What it did: the edit was still unsaved after the 3 s. The program ended 5 s later, with "stopped: the grace period after a signal ran out". The file had the old title, and there was no `unsaved-outline-N.json`. Without `E`, the edit was saved. With Ctrl-C in place of the close it was saved too, but quitting took 11 s.

**2. An edit that's typed while the screen lags behind the keys is lost if the terminal is closed.**
- Input: 20 folded branches that share 100,000 tasks. Press Space, and hold `j` for 5 s, at 30 keys a second. Press `e`, type `!` and press Enter. After 2 s, close the terminal.
- Right answer: the file has `Item 19!`, by the same rule. The title was finished, so it isn't one that's still being typed.
- What it did: it ended 5 s later with the same message, and the file had the tick but not the title. With the terminal left open, the title was saved 32 s after Enter.
- A change *before* the keys can be lost too. In one list of 100,000 tasks, send Space and 400 `j` all at once, as a stalled connection might, and close the terminal after 2 s. The tick wasn't saved. With 300 `j` and the terminal left open, it was saved after 9 s. At 30 keys a second, that outline kept up and lost nothing.

**3. A merge's message can leave out the kept item's title.** This one is minor.
- Input: in 80 columns, press `m` on "Buy two tins of white matt paint for the hall", and `M` on "Get two tins of white matt paint for the hall from the hardware store on Friday".
- Right answer: the message names both titles, as NOTES.md says, even if each is shortened.
- What it did: the merge was right, but the whole message was `Merged “Get two tins of white matt paint for the hall from the hardware store…`.

### For the owner to decide
The claims, README.md or NOTES.md allow each of these.
- **A merge can make an open chore look done, even if it's the kept item.** Keep an unticked Buy paint, and merge Get paint, whose one child is ticked. Buy paint becomes a branch and shows `[x]`, the heading goes from 1/2 to 1/1, and To do is empty. The message doesn't say so.
- **An old tick can come back.** Tick A, add an open task inside it, and move that task elsewhere by `x` and `p`. A goes from `[ ]` to `[x]`.
- **The last resort for unsaved work fails when the terminal has been closed.** Remove the working folder that holds the file, tick a task, and close the terminal. The outline is printed to the closed terminal, and is lost.
- **A fold in a second copy of the program stops the first from saving.** Open one file twice, press `f` in one copy, and then add a task in the other. The task ends up only in `unsaved-outline-1.json`. The program does say so.
- **A pipe that's put in place just after the check hangs the program,** as README.md allows. When I kept swapping the file with a named pipe, `q` and Ctrl-C stopped working within 3 s. That's unlikely by accident. I couldn't hit the other race that README.md names, a write just before a save, in ten tries.
- **An item can't be merged with one inside it,** which is the open question in NOTES.md. Buy paint (Get paint) is refused, and nothing is lost.
