# Reviews

## 2027-01-06, at d79f978
I found three bugs. The first two lose work, but only on very large outlines. I saw no wrong total, loop, lost mirror or panic.

I ran the built program in a terminal, and tried:
- Merges of tasks, branches and nested items, with undo and redo, and the same merge twice.
- Pastes, long and wide titles, and searches in several scripts.
- Damaged files, odd file names, links, a missing folder, a file that's cut short or replaced while it's open, and two copies of the program on one file.
- 100,000 items as one list, as one branch, as a chain and as the places of one task, and 1,000 levels of mirrors.
- 120 runs of 600 random keys, in windows from 1×1 to 80×24, each ended by closing the terminal. These looked only for a panic or an unreadable file.

### Bugs
Bugs 1 and 2 use outlines that README.md gives, in an 80×24 window. This writes one in which B branches share the same T tasks:

```python
import json
B, T = 5_000, 50_000  # 20, 100_000 for bug 2
links = lambda ids: [{"id": id, "folded": B == 20} for id in ids]
children = [[B]] * B + [range(B + 1, B + 1 + T)] + [[]] * T
items = [{"id": id, "title": f"Item {id}", "children": links(ids)} for id, ids in enumerate(children)]
with open("plan.json", "w") as file:
    json.dump({"top": links(range(B)), "items": items}, file)
```

**1. An edit just before a long export is lost if the terminal is closed during it.**
- Input: 5,000 branches that share 50,000 tasks. Press `e`, type `!` and press Enter. Press `E` 0.3 s later. After another 3 s, close the terminal, or send SIGTERM.
- Right answer: the file has `Item 0!`. NOTES.md says that a change is saved within about half a second, and at the end.
- What it did: the edit was still unsaved after the 3 s. The program ended 5 s later, with "stopped: the grace period after a signal ran out". The file had the old title, and there was no `unsaved-outline-N.json`. Without `E`, the edit was saved. With Ctrl-C in place of the close it was saved too, but quitting took 11 s.

**2. An edit that's typed while the screen lags behind the keys is lost if the terminal is closed.**
- Input: 20 folded branches that share 100,000 tasks. Press Space, and hold `j` for 5 s, at 30 keys a second. Press `e`, type `!` and press Enter. After 2 s, close the terminal.
- Right answer: the file has `Item 19!`, by the same rule. The title was finished, so it isn't one that's still being typed.
- What it did: it ended 5 s later with the same message, and the file had the tick but not the title. With the terminal left open, the title was saved 32 s after Enter.
- A change *before* the keys can be lost too. In one list of 100,000 tasks, send Space and 400 `j` all at once, as a stalled connection might, and close the terminal after 2 s. The tick wasn't saved. With 300 `j` and the terminal left open, it was saved after 9 s. At 30 keys a second, that outline kept up and lost nothing.

**3. A merge's message can leave out the kept item's title.** This one is minor.
- Input: in 80 columns, press `m` on "Buy two tins of white matt paint for the hall", and `M` on "Get two tins of white matt paint for the hall from the hardware store on Friday".
- Right answer: the message names both titles, as NOTES.md says, even if each is shortened.
- What it did: the merge was right, but the whole message was `Merged “Get two tins of white matt paint for the hall from the hardware store…`.

### For the owner to decide
The claims, README.md or NOTES.md allow each of these.
- **A merge can make an open chore look done, even if it's the kept item.** Keep an unticked Buy paint, and merge Get paint, whose one child is ticked. Buy paint becomes a branch and shows `[x]`, the heading goes from 1/2 to 1/1, and To do is empty. The message doesn't say so.
- **An old tick can come back.** Tick A, add an open task inside it, and move that task elsewhere by `x` and `p`. A goes from `[ ]` to `[x]`.
- **The last resort for unsaved work fails when the terminal has been closed.** Remove the working folder that holds the file, tick a task, and close the terminal. The outline is printed to the closed terminal, and is lost.
- **A fold in a second copy of the program stops the first from saving.** Open one file twice, press `f` in one copy, and then add a task in the other. The task ends up only in `unsaved-outline-1.json`. The program does say so.
- **A pipe that's put in place just after the check hangs the program,** as README.md allows. When I kept swapping the file with a named pipe, `q` and Ctrl-C stopped working within 3 s. That's unlikely by accident. I couldn't hit the other race that README.md names, a write just before a save, in ten tries.
- **An item can't be merged with one inside it,** which is the open question in NOTES.md. Buy paint (Get paint) is refused, and nothing is lost.

## 2027-01-06, second review, at f0f607f
I looked where the review above didn't, and found two more bugs. Neither needs a large outline. I saw no wrong total, loop, lost mirror or panic. The code hasn't changed since that review, and I didn't try its bugs again.

I ran the built program in a terminal, and tried:
- 300 random sessions of about 450 steps, each with two restarts. They mixed edits, cuts, merges, folds, zooms, jumps, Ctrl-G, undo and redo. At each quit, the file and the export agreed with a separate model that I wrote.
- Keys that come close together or all at once, the editing keys inside a title, a paste with no title open, and the help in small windows.
- Ctrl-Z under a shell, and then `fg`, `bg`, `kill`, `exit` or a closed terminal, with the file changed elsewhere before or meanwhile. Also SIGINT, SIGQUIT, and two signals at once. None of these lost work.
- A private file, a locked one, a hard link, a link that's pointed elsewhere while it's open, a limit on file size, and a file that's named like an export or a rescue file.
- A title of 1 MB, 20,000 undo steps, and the memory that undo takes.

### Bugs
**1. Esc is dropped if another key follows it closely, so a canceled title replaces the good one.**
- Input: with the tasks Buy paint and Mow, press `e` and Ctrl-U on Buy paint, and type `Bu`. Press Esc, and `j` 30 ms later. Then press `o`, type `Milk` and press Enter, at any speed.
- Right answer: Buy paint, Mow, Milk. NOTES.md says that Esc discards the title, and that half of an edit shouldn't replace a good one. That's what a gap of 100 ms gives.
- What it did: it saved BuoMilk, Mow. Both Esc and `j` were dropped, with no message. `u` brings the title back, if it's noticed before quitting.
- It doesn't take fast fingers if the keys are held up. On the outline of bug 2 above, typing five keys a second, a gap of **half a second** after Esc did the same, in three tries of three.
- Esc with Down or Enter right behind it is dropped too. In a list, Esc and `j` together leave it open. In the outline, Esc, a quick `j` and then `d` removed Buy paint, and not Mow.

**2. A private outline is copied, unasked, to a file that other users can read.**
- Input: with the usual umask of 022, give the folder `private` mode 700, and `private/plan.json` mode 600. From the folder above, open that file in two copies of the program. Tick a task in the first, and quit. Edit a title in the second, and quit.
- Right answer: the rescued work is no more readable than the file that it came from. No document says so, but the user has shut others out of this outline, and didn't ask for a copy.
- What it did: it wrote the whole outline to `unsaved-outline-1.json`, with mode 644, in the working folder and so outside `private`. The message gives the file's name, but doesn't say that others can read it.

### For the owner to decide
README.md or NOTES.md allows each of these, or an owner could fairly want it.
- **Taking back a mirror with `d` ticks an open chore.** Press `m` on a ticked task, `i` on the unticked Call mum, and `d`. Call mum is now `[x]`, and the heading has gone from 1/2 to 2/2, though nobody ticked it. That follows from rule 9. The message only speaks of the removal.
- **Space twice on a branch clears the ticks that it had before,** in other projects too. With House (Paint, Brush) and Garden (Paint), where only Paint is ticked, two presses on House take Garden from 1/1 to 0/1, with no message.
- **A rescue can go unnoticed.** Change the file elsewhere, tick a task, and close the terminal. The work is in `unsaved-outline-1.json`, but the message has nowhere to go, and the next start doesn't mention that file.
- **An export of a private outline has mode 644 too.** Unlike in bug 2, the user asked for that copy.
- **A search can miss a title that's there.** Neither `izmir` nor `İZMİR` finds İzmir, and neither `ışık` nor `IŞIK` finds Işık. Those are Unicode's default rules, but README.md says "any case". Nor does `mum's` find Mum’s, with a curly apostrophe.
- **Undo has no limit, and nor has its memory.** In one list of 100,000 tasks, 300 presses of `J` took the program from 39 MB to 306 MB. On one branch of that size, each Space kept about 8 MB. On a small outline, 20,000 steps took only 17 MB.
- **A save parts the file from its hard links.** The other name keeps the old outline, and nothing says so.
