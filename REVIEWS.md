# Reviews

## 2027-01-08, at 3fcd259
I found three bugs, all of speed, and no wrong answer or panic.

**Tried,** in the built program:
- About 3,000 random brokers of up to 300 topics, with empty, `$`, spaced and non-ASCII words, and
  following off and on. A matcher of my own checked the plan, the export and unlisted topics. Each was
  then resumed, restarted on its export, and given 150 random keys.
- Saving and exporting through linked, missing and oddly named folders, and exporting onto a folder, a
  pipe, a hard link to an input and the plan's file. Two editors saving, and exporting at once.
- A plan that's cut short, edited, deleted or applied. Pasting, Ctrl-Z, SIGHUP and a tiny screen.
- Ten shapes of tree and subscriptions with 100,000 topics.

### Bugs
README.md says that with 100,000 topics a move takes one or two seconds, and "can take ten if every
level has only a few different words". These take about a minute or more, and the screen is frozen
meanwhile, with no sign of work. The times are from `stet build`, with nothing else running, and
following off. This script writes the inputs. Start each as `tmp/main t1 s1 plan1.json`.

```python
import itertools as it, random
random.seed(1)
M = "temp humidity power state door light motion battery signal cmd".split()
grid = [f"site{a}/bldg{b}/floor{c}/room{d}/{m}" for a, b, c, d in it.product(range(10), repeat=4) for m in M]
def save(name, lines): open(name, "w").writelines(line + "\n" for line in lines)
save("t1", (f"{random.choice('ab')}/{t}" for t in grid))
save("s1", ["x a/#", "y b/#"])
save("t2", (f"plant/site{a}/dev{b}/{m}" for a in range(100) for b in range(100) for m in M))
save("s2", (f"u{i} plant/+/+/{m}" for i in range(10000) for m in random.sample(M, 5)))
save("t3", grid)
save("s3", (f"d{i // 10} {t}" for i, t in enumerate(grid)))
```

1. **Merging two branches takes minutes, with only two subscriptions.**
   - Input: `t1` and `s1`, where two systems share one naming scheme. Move `b` to `a`.
   - Right: seconds. Merging two branches of 50,000 topics that end in unique ids took 3 s, and its
     drafts were as long.
   - Seen: 102 s, where the first 20,000 topics alone take 3 s. With ten more subscriptions, such as
     `a/+/+/+/+/temp`, a tree like it took about three minutes.
2. **A rename takes 25 times as long if listeners list the same patterns in different orders.**
   - Input: `t2` and `s2`, where each of 10,000 dashboards has five of just ten patterns. Move `plant`
     to `factory`.
   - Right: two seconds, which is what it takes on `sort s2`, with the very same subscriptions.
   - Seen: 46 s. With each listener's order different, the move took 66 s, and its redo 51 s.
3. **Subscriptions with no wildcard make starting and every move slow.**
   - Input: `t3` and `s3`, where each of 10,000 devices subscribes to its own ten topics by name. Press
     `s` and Enter on "all topics".
   - Right: seconds. With as many such subscriptions to `home/ID/temp`, the start and a swap each took
     under a second.
   - Seen: 22 s before anything is drawn, 56 s for the swap, and 28 s to undo it.

### For the owner to decide
README.md or NOTES.md allows each of these. I saw them all, and they could hurt.
- **An applied plan that only exchanges names is made again, backwards.** With topics `d/1/2` and
  `d/2/1` and the subscription `x d/1/2`, swap below `d`, save and export. Start on the exported files
  with the same plan. It says that the plan is redrafted, and `w` replaces the right row, `d/1/2` to
  `d/2/1`, with its opposite. Should it refuse to start on the lists that this plan exports?
- **New subscriptions with old topics give "unsubscribe".** Move `home` to `house`, save and export.
  Start on the old topics, the exported subscriptions and that plan. It isn't taken for applied, and
  the draft for the correct `house/+/temp` is to drop it. The notice only says that it's redrafted.
- **Work done by hand is replaced without a question.** If you narrow a pattern in the saved plan and
  start again, the notice blames the inputs, and `w` puts the draft back. `e` replaces any
  `new-topics.txt` or `new-subscriptions.txt` that's there.
- **"Saved" can be out of date.** If a second editor saves over the plan, or it's deleted, `q` in the
  first quits without asking, and its moves are in no file. SIGHUP drops unsaved moves too.
- **Joining two files that have byte-order marks hides a topic.** With `home/a/temp` and then a marked
  `home/b/temp`, the tree has two branches that both read `home`. Moving the first to `house` gives a
  plan with no new name for `home/b/temp`, and no warning.
- **A draft may be much wider for unlisted topics, or overlap, and the files don't say so.** Moving
  `home/shed` to `garden/shed` turned `home/+/temp` into `+/+/temp`, which matches in every tree that's
  added later. Only the screen warned that `n/+/x/#` and `n/a/#` both deliver `n/a/x`.
- **A plan's path that's a link to a `new-topics.txt` that doesn't exist yet** lets `e` write there.
  `w` then asks, blaming someone else, and `y` replaces the export with the plan.

## 2027-01-08, at 21957ca
A second look at the same code. I found three more bugs: two in which wildcards a draft has, and one
of speed. I saw no panic, and no draft that's wrong for the listed topics.

**Tried,** in the built program:
- Which of several exact drafts is chosen, when a word is at two levels, when the new path has a word
  that's in the tree already, and when the topics are listed in another order.
- The length of about 9,000 drafts, in 690 random brokers of up to 100,000 topics with up to five
  moves. None was longer than the subscription's followed set, where that was good.
- Names that hold nearly every Unicode character, saved, exported and carried on from. UTF-16, Latin-1
  and bare carriage returns, which are refused. Typing emoji, and pasting a tab.
- The mouse, long names in 80 columns, the files' permissions, a write that fails for its size, and
  Ctrl-C and SIGTERM during a long move.
- With 100,000 topics: 100 moves (undo and carrying on take 4 to 6 s), one flat branch, 100,000
  listeners, one listener with 100,000 patterns (8 s for a move), and memory over 30 moves.

### Bugs
Following is off in each. NOTES.md says that between drafts of one size, the one that keeps the old
wildcards wins. In bugs 1 and 2 the right answer is one exact pattern too, so there's no overlap to
avoid. Nothing warns of either.

1. **A draft drops a wildcard that it could keep,** so the listener misses topics that come later.
   - Input: the topics `floor/1/room/1/temp`, `floor/2/room/1/temp` and `floor/2/room/2/temp`, and the
     subscriptions `x floor/1/room/+/temp` and `y floor/2/room/+/temp`. Move `floor` to `level`.
   - Right: `level/1/room/+/temp` for `x`. That's what it gets if its room is numbered 2.
   - Seen: `level/1/room/1/temp`, though `y` gets `level/2/room/+/temp`.
   - Also: the topics `home/hall/lamp` and `home/shed/temp`, and `x home/+/lamp`. Move `home/hall` to
     `home/lobby`, which leaves `x` alone, and then `home` to `house`. Right: `house/+/lamp`. Seen, in the
     plan and the export: `house/lobby/lamp`.
2. **A draft turns a word of the new path into a wildcard,** so the listener gets others' topics later.
   - Input: the topics `sensors/1/temp`, `sensors/2/temp`, `sensors/3/temp` and `office/lamp`, in that
     order, and the subscriptions `x sensors/+/temp` and `y sensors/#`. Move `sensors` to `site/1`.
   - Right: `site/1/+/temp` and `site/1/#`, which have just the old wildcards. Unlike the wider draft
     that the last review left to the owner, this widening saves no pattern.
   - Seen: `site/+/+/temp` and `site/#`, which will match all of `site/2` too. Save, exchange the first
     two lines of the topics file, and start again. It now gives the right drafts, and says that the
     saved plan "no longer fits the inputs", though the topics are the same.
   - Also: the topics `zigbee/lights/hall` and `zigbee/plugs/tv`, and `x zigbee/#`. Move `zigbee` to
     `lights`. Right: `lights/#`. Seen: `#`.
3. **A rename takes a minute if listeners pick different sets of a few shared patterns.** This is like
   the last review's bug 2, but the file is sorted already, so mending the order won't be enough.
   - Input: `t4` and `s4` from this script, where each of 10,000 dashboards has ten of just twenty
     patterns. Move `plant` to `factory`.
   - Right: seconds, as README.md says for 100,000 topics. There are only twenty drafts to make.
   - Seen: 61 s with the screen frozen, 53 s more for `f`, and 51 s to start on the saved plan. With five
     patterns each, the move took 17 s. The last review's bug 2 took 44 s on this machine.

```python
import random
random.seed(1)
M = [f"m{i}" for i in range(20)]
def save(name, lines): open(name, "w").writelines(line + "\n" for line in lines)
save("t4", (f"plant/site{a}/dev{b}/{m}" for a in range(100) for b in range(50) for m in M))
save("s4", sorted(f"u{i} plant/+/+/{m}" for i in range(10000) for m in random.sample(M, 10)))
```

### For the owner to decide
- **Trying to stop a slow move drops the unsaved moves, and the question is never shown.** I pressed
  Ctrl-C twice, two seconds apart, during a move of 17 s. Nothing happened until the move was done. Then
  the program exited with code 130, without having drawn "The plan isn't saved". NOTES.md allows a second
  Ctrl-C to do that, but rule 6 promises to ask. Should it count only once the question has been drawn?
- **An export replaces a list that was read through a pipe.** Start on `<(sort new-topics.txt)` and
  `<(sort new-subscriptions.txt)`, with the plan in their folder. Move, save and export. Both lists are
  replaced without a question, and the same command then refuses to carry on, taking the plan for applied.
