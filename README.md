# Topic Tree Mover

A full-screen editor for a message broker's tree of topics. Move a branch or swap two levels, and it
shows which listeners would gain or lose messages, and drafts patterns that give each of them the
same topics as before. It saves those with a table of old and new names. It never contacts a broker.

    stet build
    tmp/main example/topics.txt example/subscriptions.txt tmp/plan.json

Go down to `home`, press `s` and Enter, and then Tab and Down to see that `heating` now needs
`home/temp/+`. Press `w` to save, and `q` to quit. Run it again, and it carries on from the plan.

| Key | What it does |
|-|-|
| ↑ ↓ ← → | Select, fold and open. Tab goes to the next panel |
| m | Move or rename the selected branch. `PATH/` moves it into PATH, and an empty path lifts what's in it to the top |
| s | Swap two levels below the selected branch. Space marks a level |
| u, r | Undo and redo |
| f | Switch following on or off |
| t | Show the table of old and new names |
| e | Export the lists as they'll be after the plan |
| w, q | Save, and quit |

A branch may merge with another, as long as no two topics get the same path.
A move or a swap of "all topics" leaves in place those that begin with `$`, such as `$SYS/uptime`,
since they're the broker's own. To move such a branch, select it.

## Files
The first file has a topic on each line. The second has a listener's name, a space and one pattern
on each line. If that name has spaces, put a tab before the pattern. Patterns are MQTT's: `+` is one
level, and a final `#` is a whole branch. Blank lines and those that begin with `#` are skipped.

Each line is trimmed, and so is its pattern, so a topic `home/temp ` is taken for `home/temp`. A move
or a swap that would make a name begin or end with a space is refused. Byte-order marks at the start
of any line are ignored, even among spaces, so you can join lists that begin with them. A move that
would make a name begin with one is refused too.

A listener with nothing to rewrite reads "unchecked" if one of its subscriptions matches none of the
topics that you listed. That may be a slip in its line or a topic that's missing, so look at it.

The plan is JSON. `names` has the old and new name of each renamed topic. `replacements` has each
subscription that must change, as `{"listener": "heating", "old": "home/+/temp", "new":
["home/temp/+"]}`. Remove all of a listener's old patterns before you add its new ones, since a
pattern can be both. `moves` is for carrying on.

With following off, the fewest patterns win. Between sets of one size, the subscription's followed set
wins (see "Following"), if it's good and no two of its patterns match one known topic. So renaming
`floor` to `level` turns `floor/1/room/+/temp` into `level/1/room/+/temp`, whichever rooms you listed.

Replacements are exact for the topics that you listed. For any other topic, a draft can match more or
less than the old pattern would have, so read them before you apply them, or switch on following.

Some brokers deliver a copy for each pattern that matches, so the screen warns if a subscription's
replacements overlap on a known topic, though the saved plan doesn't. With up to a dozen known topics,
a draft overlaps only if every exact set of that size does. With more, no pattern could be narrowed to
overlap less, but a wholly different set of the same size might avoid it.

Once you've applied a plan, give another path for the next one. If the topics file lists a name that
the saved plan has as new and not as old, the program takes the plan for applied. It names that
topic, leaves the file alone and exits with code 1. A plan that only exchanges names, such as `d/1/2`
with `d/2/1`, can't be recognized this way, and carries on as if it hadn't been applied.

If the saved plan differs from the one that its moves now lead to, the program redrafts it at the
start. It can't tell whether the inputs changed, or the plan was applied or edited by hand, so a save
asks before it replaces that file. Esc leaves the file alone. After `y`, saves don't ask that again.

## Exporting
Press `e` to write the lists for your next round of moves. They come from the plan on the screen,
saved or not, and go in the folder of the plan's path. Press it again to bring them up to date.

- `new-topics.txt` has each known topic under its new name.
- `new-subscriptions.txt` has a listener's name, a tab and a pattern, for each pattern that a listener
  will have. A subscription gives its own pattern if it's left alone, and otherwise its replacements.
  A listener that's left with no pattern has no line.

The lines are sorted by their bytes, and none is repeated. Comments and flags aren't written. An
export doesn't save the plan, or change whether it counts as saved. If it fails, the notice says why.

An export never replaces an input, and never writes to the plan's file, even through a link to one
that hasn't been saved yet. So to export again after starting on these files, put the next plan in
another folder, or rename them first. A list that's read through a pipe, as in
`<(sort new-topics.txt)`, isn't protected, since the program can't tell which file it came from.

## Following
A list of topics is seldom complete. If you listed no alarm, `home/+/smoke` isn't rewritten when
`home` becomes `house`, and goes deaf. Press `f`, and each pattern is itself carried through the
moves, to its **followed set**. A row near the bottom of the screen shows that following is on.

A move renames the part of a pattern that lies within its branch, and the pattern stays too unless
that's all of it. So moving `home/shed` to `garden/shed` turns `home/+/temp` into `home/+/temp` and
`garden/shed/temp`. A swap may have to spell out a `#`: swapping the two levels below `home` turns
`home/hall/#` into `home/+/hall/#` and `home/hall`. A pattern that another in the set covers is
dropped, but the set isn't otherwise shortened, or narrowed to avoid an overlap.

A set is **good** if it matches exactly the subscription's known topics under their new names, the
input files could list its patterns, and no move left it with more than 64. With following on:

1. A subscription that must change is replaced by its set, if that's good. Otherwise it gets a draft,
   and is flagged.
2. Any other is left alone, with no flag, if its own pattern covers each pattern of its set. Nothing
   covers a set that has had more than 64.
3. Failing that, one that matches no known topic is replaced by its set, if that's good. Its listener
   reads "follows" if that's the only reason to rewrite it.
4. All the rest are left alone, and flagged.

A flag means "right for the listed topics only". The listener has a `?` after its verdict and comes
first in its group, the details say why, and the row for following counts the flagged subscriptions.

**A subscription that isn't flagged gets every topic that it would have got,** listed or not, under
the name that the moves give it. That leaves out a topic to which a move would give an unusable name,
or in which a move would bring a word that begins with `$` up to the first level. Nor does it rule
out getting an unlisted topic that it wouldn't have got.

The saved plan then also has `"follow": true`, and `listed_only`, with a row such as `{"listener":
"heating", "old": "home/+/temp"}` for each flagged subscription. Carrying on restores the switch.
Switching is a change to be saved. Undo and redo don't switch it, and you can still redo after it.

## What's proved
These hold for any topics and subscriptions once they've been read, and for any moves.

**Subscriptions**
- A subscription is replaced if it no longer matches the same known topics. Otherwise it's left
  alone, unless following is on and it matches none. Replacements match exactly the known topics that
  it did, under their new names.
- With following on, one that isn't flagged gets every topic that it would have got, listed or not,
  apart from the two exceptions under "Following". With following off, none is flagged.
- The four rules under "Following" decide whether a followed set is used, and whether there's a flag.
  A needless flag isn't ruled out, since it's only tested that the set has no extra patterns, that the
  program always sees when one pattern covers another, and that it gives up only above 64.
- With following off, a subscription that must change gets its followed set or else fewer patterns,
  if that set is good and no two of its patterns match one known topic. That the plan keeps this
  choice, and that a shorter draft does win, are only tested.
- A listener counts as unchanged exactly when each of its subscriptions matches some known topic,
  and the same ones as before. It counts as one to rewrite exactly when one of them must change or
  is replaced by its followed set, and otherwise as unchecked. The words and flags on the screen, and
  their order, are only tested.
- Each listener is in the list once, with the right counts of gained and lost topics. The selected
  one's details name just the topics that it would gain and lose. Drawing them is only tested.

**Moves**
- No two topics have the same path, and none has an unusable one, as NOTES.md defines that. No name
  that's read from the topics file, or that a move gives, begins with a byte-order mark.
- A move is made unless it would break those rules or rename nothing. If it isn't made, only the
  notice changes. Turning keys into a move is only tested.
- A move loses no topic, gives each the name that it should, and renames nothing outside its branch.
  A move or a swap of all topics renames none that begins with `$`.
- A plan's names are always those that its moves lead to from the names that were loaded. Replaying
  a list of moves is refused exactly when one of them would, in its turn, break those rules.
- Undo takes back just the last move, and redo makes the last undone one again. Neither can be
  refused. Moves, undo and redo leave the switch for following alone, and it leaves the moves alone.

**The plan's text, read back as JSON**
- `names` has one row for each topic whose path has changed, and no others.
- `replacements` has a row for each subscription that's replaced, with the patterns that were chosen
  for it. By MQTT's rule, a row's new patterns match the same known topics as its old one did.
- A subscription that needn't change has no row, unless following is on and it matches no known topic.
  That no row is needless in that case, and that none is repeated, is only tested.
- With following on, `follow` is true, and `listed_only` has the flagged subscriptions and no others.
  With it off, the file has neither.
- No name and no new pattern in it is empty, or would be changed by trimming. That the input files'
  readers give back each name and pattern whole is only tested.
- If the program accepts that text to carry on from, it gets the plan's own moves and switch. That
  it does accept it is only tested.
- A saved plan is taken for applied exactly when the topics file lists a name that the plan has as new
  and not as old. That the program then stops, and what it says, is only tested.

**Exporting**
- The patterns that are chosen for export are those that are left alone and the replacements, and no
  others. They give each listener just the known topics that it had, under their new names. Writing
  them to `new-subscriptions.txt`, and all that's in `new-topics.txt`, is only tested.
- An export writes only two files, with those names, both in one folder. That this is the plan's
  folder is only tested.
- Before an export writes a file, it checks that this isn't an input or the plan's file. It also
  compares the path that a save would write to, in case that doesn't exist yet. That the checks look
  at the right path is only tested.
- An export changes neither the plan nor whether it counts as saved.

**Saving and quitting**
- Only a save or an export writes a file. A save writes only to the plan's path, and first checks
  that this doesn't lead to an input.
- A plan that has moves, or has following on, counts as saved only if its text is what the editor
  carried on from, or after a write of that text has succeeded. It still counts as saved if someone
  then changes or deletes the file.
- A plan that was redrafted at the start isn't replaced until you press `y` in the save's question, or
  a save has found its file gone or already up to date. What the question says, and that it comes only
  when it should, is only tested.
- No key quits unless the plan counts as saved, except `d`, for discard, and Ctrl-C. A signal or a
  closed terminal also ends the program, saved or not.

The proofs are about calls that return, so they don't rule out a panic. They take on trust the
terminal library's keys and the system's file calls. A save or an export would miss a link that's
made in the instant between its check and its write.

## What's checked as it runs
- No word of a name or a pattern has `/`, `+` or `#`, and a plan's file has the right shape.
- Indexes and arithmetic that the compiler hasn't proved safe.

## What's only tested
- That drafts are short, and that none of their patterns could be narrowed to overlap less. For up
  to a dozen topics they're compared with the shortest possible, and if they overlap, with every set
  of their size. Deep trees in which one level tells the topics apart are compared with the shortest
  too. On other large trees a draft may be longer than it needs to be.
- Reading the input files into topics and listeners, and handing those and the saved moves and switch
  to the plan. Small brokers and moves are drawn at random, and the file that comes of their text is
  compared with a plain model (src/model.tests), with following off and on.
- Everything that's drawn. The listeners' rows, their gains and losses, the tree's counts and the
  table of names are compared with that model, and the patterns on the screen with those that are
  saved. Each pattern's count of topics, the warning of an overlap and the reason for a flag have only
  examples.
- That Ctrl-C asks first, that `d` only quits as an answer to that question, and that a save doesn't
  overwrite someone else's without asking. Random keys move, follow, undo, save and quit, while the
  disk fails, someone else saves and the plan is edited by hand (src/quitting.tests).
- That a save is whole or absent after a crash. So is each exported file, and "Exported" is only said
  once both are written.
- The exported files' text, and that the program reads back from them just the plan's topics and
  subscriptions. For random brokers they're compared with the model's names and the saved plan's
  replacements, and random odd names are read back (src/new_lists.tests).
- Size. test/large.py reshapes 100,000 topics with 35,000 subscriptions, and checks the saved plan
  with a matcher of its own. A move takes one or two seconds there, and the screen waits for it. It
  can take ten if every level has only a few different words, and longer in the two cases under
  "What's slow". With following on, those moves take about a second. The time and memory grow with
  the followed sets: 20,000 sets of 61 patterns each took two seconds and a gigabyte, when measured
  by hand. The test also checks an export, which takes about a tenth of a second. In
  test/shared_patterns.py, 10,000 listeners each pick ten of some shared patterns, in any order, and
  a rename takes about a second.

## What's slow
Two shapes are known to take much longer with 100,000 topics, and the screen is frozen meanwhile.
Both have five levels of ten words each, as in `site3/bldg1/floor4/room1/temp`. The times are from a
faster machine and a slower one, with following off. REVIEWS.md has a script that writes the inputs.

- **Merging two branches that share that naming scheme,** when only the branch told their topics
  apart. With each topic under `a` or `b` at random, and just the subscriptions `a/#` and `b/#`,
  moving `b` to `a` takes 47 to 130 seconds.
- **100,000 subscriptions that have no wildcard,** one for each topic. A swap of all topics takes 27
  to 75 seconds. On the slower machine, starting and undoing each take nearly 30.
