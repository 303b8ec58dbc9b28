# Notes

## What must always hold
1. With its replacement patterns, a listener gets every known topic that it got before, under the
   new name, and no other known topic, whether following is on or off.
2. A subscription that has known topics and still works is left alone. With following off, so is one
   that has none and would gain none.
3. When a subscription must change, a good followed set with no overlap gives way only to a draft
   with fewer patterns.
4. With following on, a subscription that isn't flagged gets every topic that it would have got,
   listed or not, under the name that the moves give it. That leaves out a topic to which a move
   would give an unusable name, or in which one would bring a `$` word up to the first level.
5. No two topics ever share a path. A move that would make them is refused, and changes nothing.
6. A move loses no topic, and renames nothing outside its branch. A move or a swap of all topics never
   renames one that begins with `$`.
7. The screen names every listener that would gain or lose messages, and the right topics. "Unchanged"
   means that each of a listener's subscriptions matches some known topic, and the same ones as before.
8. What I save is what I saw, whole.
9. The input files can list every name and pattern in a saved plan, and give it back the same. Started
   on the two exported files, the program has just the topics and subscriptions that the plan leads to.
10. Saving or exporting never harms my input files. An export never writes to the plan's file, whether
    that exists yet or not, and never changes whether the plan counts as saved.
11. A save never replaces a plan that the program redrafted at the start, unless I've said yes.
12. Quitting never drops my moves, or a switch of following, without asking. A second Ctrl-C counts as
    my answer, and a signal or a closed terminal can't be asked about.

## Other rules
**Names and moves**
- `a/#` matches `a` itself, and a pattern that begins with a wildcard doesn't match a topic that begins
  with `$`.
- A level may be empty, as in `/a`, and case matters. Spaces around a typed path are dropped, and a
  repeated line counts once.
- A name is unusable if it's empty, if trimming would change it, or if its first level is `$share`.
  A shared subscription has to be listed without its `$share/GROUP/`, and its replacements need that
  put back.
- It's a topic's name at the time of a move that decides whether it begins with `$`. One that stays
  for that reason still counts for collisions, but isn't counted or shown in the move's dialog.
- A swap skips a topic that's too short to have both levels.

**Subscriptions**
- Each subscription is judged by itself, since a listener may give each its own handler, and against
  the names that were loaded. So when a topic moves from one of a listener's subscriptions to another,
  both are rewritten. A listener that gains and loses nothing reads "regrouped" if one of its
  subscriptions must change, even if another is only followed.
- If a move would bring known topics to a subscription that had none, its draft has no patterns.
- In a tie that the followed set doesn't win, a draft keeps the old wildcards as far as the topics'
  words show them, but a wildcard is given up to avoid an overlap.
- With following off, each replacement matches a known topic. So a followed set that's no longer than
  the draft loses any pattern that doesn't, which makes it the shorter of the two.
- For followed sets, an unusable name still counts as a name. So lifting `a` to the top turns `a`
  into an empty pattern, which a later move can mend, and which only `#` and `+/#` cover. Those two
  cover each other, and a set keeps the one that it had first.
- The listeners to rewrite come first, then the unchecked and then the unchanged. After any flags, each
  group goes by name. The title counts just those that read "unchecked", and the tree's panel narrows
  to make room for it.

**Starting, saving and exporting**
- A bad line, a file with no topics, or a plan's path that leads to an input or to a file that isn't a
  plan stops the program at the start, with exit code 1. So does a saved move that would now be
  refused, even if a later move would mend the name.
- A saved plan is redrafted if it differs in any byte from what would now be saved, and it then counts
  as unsaved. If someone else goes on to change its file, one question gives both reasons.
- A save doesn't ask if the plan's file is gone, or if it's empty and there was none before.
- Answering `y` to a save's question doesn't quit, even if the save was on quitting. The answer
  stands if that save then fails.
- Switching following back makes the plan count as saved again, as undoing a move does. But after a
  save fails, the plan counts as unsaved until one succeeds.
- Saves of one plan take turns, and so do exports to one folder. Either fails if it's held up for five
  seconds, and neither makes a missing folder.
- An export is refused if either of its files is a symbolic link. It doesn't ask before it replaces an
  ordinary file.
- Both exported files are written out before either is put in place. Only a crash or a failure in that
  last step can leave one old and one new, and the notice then doesn't say "Exported".
