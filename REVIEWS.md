# Reviews

## 2027-01-08, at 3fcd259
I found three bugs, all of speed, and no wrong answer or panic.

**Tried,** in the built program:
- About 3,000 random brokers of up to 300 topics, with empty, `$`, spaced and non-ASCII words, and
  following off and on. A matcher of my own checked the plan, the export and unlisted topics. Each was
  then resumed, restarted on its export, and given 150 random keys.
- Saving and exporting through linked, missing and oddly named folders, and exporting onto a folder, a
  pipe, a hard link to an input and the plan's file. Two editors saving, and exporting at once.
- A plan that's cut short, edited, deleted or applied. Pasting, Ctrl-Z, SIGHUP and a tiny screen.
- Ten shapes of tree and subscriptions with 100,000 topics.

### Bugs
README.md says that with 100,000 topics a move takes one or two seconds, and "can take ten if every
level has only a few different words". These take about a minute or more, and the screen is frozen
meanwhile, with no sign of work. The times are from `stet build`, with nothing else running, and
following off. This script writes the inputs. Start each as `tmp/main t1 s1 plan1.json`.

```python
import itertools as it, random
random.seed(1)
M = "temp humidity power state door light motion battery signal cmd".split()
grid = [f"site{a}/bldg{b}/floor{c}/room{d}/{m}" for a, b, c, d in it.product(range(10), repeat=4) for m in M]
def save(name, lines): open(name, "w").writelines(line + "\n" for line in lines)
save("t1", (f"{random.choice('ab')}/{t}" for t in grid))
save("s1", ["x a/#", "y b/#"])
save("t2", (f"plant/site{a}/dev{b}/{m}" for a in range(100) for b in range(100) for m in M))
save("s2", (f"u{i} plant/+/+/{m}" for i in range(10000) for m in random.sample(M, 5)))
save("t3", grid)
save("s3", (f"d{i // 10} {t}" for i, t in enumerate(grid)))
```

1. **Merging two branches takes minutes, with only two subscriptions.**
   - Input: `t1` and `s1`, where two systems share one naming scheme. Move `b` to `a`.
   - Right: seconds. Merging two branches of 50,000 topics that end in unique ids took 3 s, and its
     drafts were as long.
   - Seen: 102 s, where the first 20,000 topics alone take 3 s. With ten more subscriptions, such as
     `a/+/+/+/+/temp`, a tree like it took about three minutes.
2. **A rename takes 25 times as long if listeners list the same patterns in different orders.**
   - Input: `t2` and `s2`, where each of 10,000 dashboards has five of just ten patterns. Move `plant`
     to `factory`.
   - Right: two seconds, which is what it takes on `sort s2`, with the very same subscriptions.
   - Seen: 46 s. With each listener's order different, the move took 66 s, and its redo 51 s.
3. **Subscriptions with no wildcard make starting and every move slow.**
   - Input: `t3` and `s3`, where each of 10,000 devices subscribes to its own ten topics by name. Press
     `s` and Enter on "all topics".
   - Right: seconds. With as many such subscriptions to `home/ID/temp`, the start and a swap each took
     under a second.
   - Seen: 22 s before anything is drawn, 56 s for the swap, and 28 s to undo it.

### For the owner to decide
README.md or NOTES.md allows each of these. I saw them all, and they could hurt.
- **An applied plan that only exchanges names is made again, backwards.** With topics `d/1/2` and
  `d/2/1` and the subscription `x d/1/2`, swap below `d`, save and export. Start on the exported files
  with the same plan. It says that the plan is redrafted, and `w` replaces the right row, `d/1/2` to
  `d/2/1`, with its opposite. Should it refuse to start on the lists that this plan exports?
- **New subscriptions with old topics give "unsubscribe".** Move `home` to `house`, save and export.
  Start on the old topics, the exported subscriptions and that plan. It isn't taken for applied, and
  the draft for the correct `house/+/temp` is to drop it. The notice only says that it's redrafted.
- **Work done by hand is replaced without a question.** If you narrow a pattern in the saved plan and
  start again, the notice blames the inputs, and `w` puts the draft back. `e` replaces any
  `new-topics.txt` or `new-subscriptions.txt` that's there.
- **"Saved" can be out of date.** If a second editor saves over the plan, or it's deleted, `q` in the
  first quits without asking, and its moves are in no file. SIGHUP drops unsaved moves too.
- **Joining two files that have byte-order marks hides a topic.** With `home/a/temp` and then a marked
  `home/b/temp`, the tree has two branches that both read `home`. Moving the first to `house` gives a
  plan with no new name for `home/b/temp`, and no warning.
- **A draft may be much wider for unlisted topics, or overlap, and the files don't say so.** Moving
  `home/shed` to `garden/shed` turned `home/+/temp` into `+/+/temp`, which matches in every tree that's
  added later. Only the screen warned that `n/+/x/#` and `n/a/#` both deliver `n/a/x`.
- **A plan's path that's a link to a `new-topics.txt` that doesn't exist yet** lets `e` write there.
  `w` then asks, blaming someone else, and `y` replaces the export with the plan.
