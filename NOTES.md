# Notes

## Open questions
None.

## What must always hold
1. With its replacement patterns, a listener gets every known topic that it got before, under the
   new name, and no other known topic, whether following is on or off.
2. A subscription that has known topics and still works is left alone. With following off, so is one
   that has none and would gain none.
3. No two topics ever share a path. A move that would make them is refused, and changes nothing.
4. A move loses no topic, and renames nothing outside its branch.
5. The screen names every listener that would gain or lose messages, and the right topics.
6. What I save is what I saw, whole. Saving or exporting never harms my input files, and quitting
   never drops my moves, or a switch of following, without asking.
7. A move or a swap of all topics never renames a topic that begins with `$`.
8. "Unchanged" means that each of the listener's subscriptions matches some known topic, and the
   same ones as before.
9. Every name and pattern in a saved plan can be put in the input files, and is read back the same.
10. With following on, a subscription that isn't flagged gets every topic that it would have got,
    listed or not, under the name that the moves give it. That leaves out a topic to which a move
    would give an unusable name, or in which one would bring a `$` word up to the first level.
11. Started on the two exported files, the program has just the topics and subscriptions that the plan
    leads to.
12. An export never writes to the plan's file, whether that exists yet or not, and never changes
    whether the plan counts as saved.
13. When a subscription must change, a good followed set with no overlap gives way only to a draft
    with fewer patterns.
14. A save never replaces a plan that the program redrafted at the start, unless I've said yes.

## Other rules
- Wildcards are MQTT's. `a/#` matches `a` itself, and a pattern that begins with a wildcard doesn't
  match a topic that begins with `$`.
- Exactness is for each subscription, since a listener may give each one its own handler. So when a
  topic moves from one of a listener's subscriptions to another, both are rewritten, though it gains
  and loses nothing.
- A level may be empty, as in `/a`, and case matters. Spaces around a typed path are dropped, and a
  repeated line counts once.
- A name is unusable if it's empty, if trimming would change it, or if its first level is `$share`.
  A shared subscription has to be listed without its `$share/GROUP/`, and its replacements need that
  put back.
- A move is also refused if a name would begin with a byte-order mark, since the input files drop
  those at the start of a line, even among spaces. A mark further on in a line is kept.
- A bad line, a file with no topics, or a plan's file that isn't a plan stops the program at the
  start, with exit code 1.
- A branch may merge with another, as long as no two topics collide. A move that renames nothing
  isn't made.
- It's a topic's name at the time of a move that decides whether it begins with `$`. One that stays
  for that reason still counts for collisions, but isn't counted or shown in the move's dialog.
- A swap leaves a topic in place if it's too short to have both levels.
- Subscriptions are judged against the names that were loaded, and not against the last move.
- In a tie that the followed set doesn't win, a draft keeps the old wildcards as far as the topics'
  words show them, but a wildcard is given up to avoid an overlap.
- With following off, each replacement matches a known topic. So a followed set that's no longer than
  the draft loses any pattern that doesn't, which makes it the shorter of the two.
- A draft may overlap where that makes it shorter, and a followed set wherever the moves lead to
  that. Some brokers deliver a copy for each pattern that matches, so the screen warns if two match
  one known topic, though the saved plan doesn't.
- A subscription that matches no known topic is left alone, unless it's replaced by its followed set.
  If a move would bring it some, its draft has no patterns at all.
- The listeners to rewrite come first, then the unchecked and then the unchanged. Within each group
  the flagged come first, and then it goes by name. The title counts just those that read
  "unchecked", and the tree's panel narrows to make room for it.
- A listener that gains and loses nothing reads "regrouped" if one of its subscriptions must change,
  even if another is only followed.
- A followed set that has had more than 64 patterns stays bad, even if a later move would shrink it.
- For followed sets, an unusable name still counts as a name. So lifting `a` to the top turns `a`
  into an empty pattern, which only `#` and `+/#` cover, and which a later move can mend.
- `#` and `+/#` cover each other, and a set keeps the one that it had first.
- Switching following keeps the moves that can be redone. Switching back makes the plan count as
  saved again, as undoing a move does.
- If the inputs have changed since a plan was saved, and it doesn't seem to have been applied, its
  moves are made again on the new ones, and it counts as unsaved. If they'd now be refused, the
  program says why and doesn't start.
- A saved plan is redrafted if it differs in any byte from what would now be saved. If someone else
  then changes its file, one question gives both reasons, and if the file is gone, there's no question.
- Answering `y` to a save's question doesn't quit, even if the save was on quitting. The answer
  stands if that save then fails.
- A saved plan with a move that's now refused doesn't open, even if a later move mended the name.
- A plan's path that leads to an input is refused, at the start and again at each save.
- A save fails if another editor's save of the same plan holds it up for five seconds.
- After a save fails, the plan counts as unsaved until one succeeds, even if its moves are undone.
- An export is refused if either of its files is an input, the plan's file or a symbolic link. It
  replaces any other file of that name without asking, and doesn't make a missing folder.
- Both exported files are written out before either is put in place. Only a crash or a failure in that
  last step can leave one old and one new, and the notice then doesn't say "Exported".
- Exports to one folder take turns, and one fails if it's held up for five seconds.
- With unsaved moves, `q` and Ctrl-C ask first. They don't survive a second Ctrl-C, a signal or a
  closed terminal.
