# Topic Tree Mover

Programs that share a message broker listen to topics with names such as `home/kitchen/temp`, often
through patterns such as `home/+/temp`. If you rename those topics, some listeners silently stop
getting their messages, and others start getting messages that they never asked for.

Topic Tree Mover is a full-screen terminal editor for planning such a change. You move a branch or
swap two levels, and it shows which listeners would gain or lose messages. For each one, it drafts
patterns that give it the same topics as before. It saves those in a plan, with a table of old and
new names. It never contacts a broker, so applying the plan is up to you.

## An example
The folder example/ lists a small home's topics and subscriptions. Build the program, and start it on
those two files and a path for the plan.

    stet build
    tmp/main example/topics.txt example/subscriptions.txt tmp/plan.json

1. Press Down three times, to select `home`.
2. Press `s` and then Enter, to swap the two levels below it. `home/kitchen/temp` becomes
   `home/temp/kitchen`, and the right panel shows that three listeners have to be rewritten.
3. Press Tab and then Down, to select `heating`. The bottom panel shows that it now needs `home/temp/+`.
4. Press `w` to save, and `q` to quit.

tmp/plan.json now has this plan, though with more line breaks. If you run the program again, it
carries on from there.

```json
{
  "names": [
    {"old": "home/bedroom/humidity", "new": "home/humidity/bedroom"},
    {"old": "home/bedroom/lamp", "new": "home/lamp/bedroom"},
    {"old": "home/bedroom/temp", "new": "home/temp/bedroom"},
    {"old": "home/garage/door", "new": "home/door/garage"},
    {"old": "home/garage/lamp", "new": "home/lamp/garage"},
    {"old": "home/garage/temp", "new": "home/temp/garage"},
    {"old": "home/kitchen/humidity", "new": "home/humidity/kitchen"},
    {"old": "home/kitchen/lamp", "new": "home/lamp/kitchen"},
    {"old": "home/kitchen/temp", "new": "home/temp/kitchen"}
  ],
  "replacements": [
    {"listener": "alarm", "old": "home/garage/door", "new": ["home/door/garage"]},
    {"listener": "heating", "old": "home/+/temp", "new": ["home/temp/+"]},
    {"listener": "lights", "old": "+/+/lamp", "new": ["+/+/lamp", "home/lamp/+"]}
  ],
  "moves": [{"type": "swap", "branch": ["home"], "first": 2, "second": 3}]
}
```

## Planning your own change
**List what you have.** The first file has a topic on each line, and these are the *known* topics. The
second has a listener's name, a space and one pattern on each line, and each such line is a
*subscription*. If the name has spaces, put a tab before the pattern. Patterns are MQTT's: `+` is one
level, and a final `#` is a whole branch. Blank lines and those that begin with `#` are skipped.

**Make your moves.** A branch may merge with another, as long as no two topics get the same path.

| Key | What it does |
|-|-|
| ↑ ↓ ← → | Select, fold and open. Tab goes to the next panel |
| m | Move or rename the selected branch. `PATH/` moves it into PATH, and an empty path lifts what's in it to the top |
| s | Swap two levels below the selected branch. Space marks a level |
| u, r | Undo and redo |
| f | Switch following on or off |
| t | Show the table of old and new names |
| e | Export the lists as they'll be after the plan |
| w, q | Save, and quit |

**Read the drafts.** They're exact for the topics that you listed. For any other topic, a draft can
match more or less than the old pattern would have, so read them before you apply them, or switch on
following. A listener with nothing to rewrite reads "unchecked" if one of its subscriptions matches no
known topic. That may be a slip in its line or a topic that's missing, so look at it.

**Apply the plan.** `names` has the old and new name of each renamed topic, and `replacements` has
each subscription that must change. Remove all of a listener's old patterns before you add its new
ones, since a pattern can be both, as `+/+/lamp` is above. `moves` is only for carrying on. Once you've
applied a plan, give another path for the next one.

## Following
A list of topics is seldom complete. If you listed no alarm, `home/+/smoke` isn't rewritten when
`home` becomes `house`, and goes deaf. Press `f`, and each pattern is itself carried through the
moves, to its **followed set**. A row near the bottom of the screen shows that following is on.

A move renames the part of a pattern that lies within its branch, and the pattern stays too unless
that's all of it. So moving `home/shed` to `garden/shed` turns `home/+/temp` into `home/+/temp` and
`garden/shed/temp`. A swap may have to spell out a `#`: swapping the two levels below `home` turns
`home/hall/#` into `home/+/hall/#` and `home/hall`. A pattern that another in the set covers is
dropped, but the set isn't otherwise shortened, or narrowed to avoid an overlap.

A set is **good** if it matches exactly the subscription's known topics under their new names, the
input files could list its patterns, and no move left it with more than 64. With following on:

1. A subscription that must change is replaced by its set, if that's good. Otherwise it gets a draft,
   and is flagged.
2. Any other is left alone, with no flag, if its own pattern covers each pattern of its set. Nothing
   covers a set that has had more than 64.
3. Failing that, one that matches no known topic is replaced by its set, if that's good. Its listener
   reads "follows" if that's the only reason to rewrite it.
4. All the rest are left alone, and flagged.

A flag means "right for the listed topics only". The listener has a `?` after its verdict and comes
first in its group, the details say why, and the row for following counts the flagged subscriptions.

**A subscription that isn't flagged gets every topic that it would have got,** listed or not, under
the name that the moves give it. That leaves out a topic to which a move would give an unusable name,
or in which a move would bring a word that begins with `$` up to the first level. Nor does it rule
out getting an unlisted topic that it wouldn't have got.

The saved plan then also has `"follow": true`, and `listed_only`, with a row such as `{"listener":
"heating", "old": "home/+/temp"}` for each flagged subscription. Carrying on restores the switch.
Switching is a change to be saved. Undo and redo don't switch it, and you can still redo after it.

## Exporting
Press `e` to write the lists for your next round of moves. They come from the plan on the screen,
saved or not, and go in the folder of the plan's path. Press it again to bring them up to date.

- `new-topics.txt` has each known topic under its new name.
- `new-subscriptions.txt` has a listener's name, a tab and a pattern, for each pattern that a listener
  will have. A subscription gives its own pattern if it's left alone, and otherwise its replacements.
  A listener that's left with no pattern has no line.

The lines are sorted by their bytes, and none is repeated. Comments and flags aren't written. An
export doesn't save the plan, or change whether it counts as saved. If it fails, the notice says why.

An export never replaces an input, and never writes to the plan's file, even through a link to one
that hasn't been saved yet. So to export again after starting on these files, put the next plan in
another folder, or rename them first. A list that's read through a pipe, as in
`<(sort new-topics.txt)`, isn't protected, since the program can't tell which file it came from.

## Fine print
NOTES.md has the rules that must always hold, and the smaller ones that aren't here.

**The broker's own topics.** A move or a swap of "all topics" leaves in place those that begin with
`$`, such as `$SYS/uptime`. To move such a branch, select it.

**Trimming.** Each line is trimmed, and so is its pattern, so a topic `home/temp ` is taken for
`home/temp`. Byte-order marks at the start of any line are ignored, even among spaces, so you can join
lists that begin with them. A move or a swap is refused if it would make a name begin or end with a
space, or begin with such a mark.

**Ties.** With following off, the fewest patterns win. Between sets of one size, the subscription's
followed set wins, if it's good and no two of its patterns match one known topic. So renaming `floor`
to `level` turns `floor/1/room/+/temp` into `level/1/room/+/temp`, whichever rooms you listed.

**Overlap.** Some brokers deliver a copy for each pattern that matches, so the screen warns if a
subscription's replacements overlap on a known topic, though the saved plan doesn't. With up to a dozen
known topics, a draft overlaps only if every exact set of that size does. With more, no pattern could
be narrowed to overlap less, but a wholly different set of the same size might avoid it.

**A plan that has been applied.** If the topics file lists a name that the saved plan has as new and
not as old, the program takes the plan for applied. It names that topic, leaves the file alone and
exits with code 1. A plan that only exchanges names, such as `d/1/2` with `d/2/1`, can't be recognized
this way, and carries on as if it hadn't been applied.

**A plan that no longer fits.** If the saved plan differs from the one that its moves now lead to, the
program redrafts it at the start. It can't tell whether the inputs changed, or the plan was applied or
edited by hand, so a save asks before it replaces that file. Esc leaves the file alone. After `y`,
saves don't ask that again. A save also asks if someone else has changed the file since the editor
last read or wrote it.

## Which files it can change
package.stet says `may edit anything`, so the runtime lets this program edit any file that you can. It
has to, because an export writes in the plan's folder, wherever that is, and a limit can name an
argument but not the folder that it's in.

Proved claims keep it to three files. One in src/main.stet says that only a save or an export writes.
Those in src/saving.stet say that a save writes only to the plan's path, and those in
src/exporting.stet say that an export writes only `new-topics.txt` and `new-subscriptions.txt`, in one
folder. That this is the plan's folder is only tested. To replace those files safely, the standard
library puts temporary files and a lock beside them. The program can't use the network, or run another.

It uses one opt-out from Stet's safe defaults, `file_details.resolve_link`. An export calls that on the
plan's path, to find where a save would write if the path is a link, even to a file that doesn't exist
yet. The answer is only compared with the exported files' paths, and nothing is written there.

## What's proved
The compiler proves these for any topics and subscriptions once they've been read, and for any moves.
The proofs are about calls that return, so they don't rule out a panic. They take on trust the terminal
library's keys and the system's file calls. "What's only tested" says where each group stops.

**Subscriptions**
- A subscription is replaced if it no longer matches the same known topics. Otherwise it's left
  alone, unless following is on and it matches none. Replacements match exactly the known topics that
  it did, under their new names.
- With following on, one that isn't flagged gets every topic that it would have got, listed or not,
  apart from the two exceptions under "Following". With following off, none is flagged.
- Given the followed set that the program found, and its test of whether one pattern covers another,
  the four rules under "Following" decide whether that set is used, and whether there's a flag.
- When it settles a tie with following off, the program picks the followed set or else fewer patterns,
  if that set is good and no two of its patterns match one known topic.
- A listener counts as unchanged exactly when each of its subscriptions matches some known topic,
  and the same ones as before. It counts as one to rewrite exactly when one of them must change or
  is replaced by its followed set, and otherwise as unchecked.
- The list that the screen is drawn from has each listener once, with the right counts of gained and
  lost topics. The selected one's details have just the topics that it would gain and lose.

**Moves**
- No two topics have the same path, and none has an unusable one, as NOTES.md defines that. No name
  that's read from the topics file, or that a move gives, begins with a byte-order mark.
- A move is made unless it would break those rules or rename nothing. If it isn't made, only the
  notice changes.
- A move loses no topic, gives each the name that it should, and renames nothing outside its branch.
  A move or a swap of all topics renames none that begins with `$`.
- A plan's names are always those that its moves lead to from the names that were loaded. Replaying
  a list of moves is refused exactly when one of them would, in its turn, break those rules.
- Undo takes back just the last move, and redo makes the last undone one again. Neither can be
  refused. Moves, undo and redo leave the switch for following alone, and it leaves the moves alone.

**The plan's text, read back as JSON**
- `names` has one row for each topic whose path has changed, and no others.
- `replacements` has a row for each subscription that's replaced, with the patterns that were chosen
  for it. By MQTT's rule, a row's new patterns match the same known topics as its old one did.
- A subscription that needn't change has no row, unless following is on and it matches no known topic.
- With following on, `follow` is true, and `listed_only` has the flagged subscriptions and no others.
  With it off, the file has neither.
- No name and no new pattern in it is empty, or would be changed by trimming.
- If the program accepts that text to carry on from, it gets the plan's own moves and switch.
- A saved plan is taken for applied exactly when the topics file lists a name that the plan has as new
  and not as old.

**Exporting**
- The patterns that are chosen for export are those that are left alone and the replacements, and no
  others. They give each listener just the known topics that it had, under their new names.
- An export writes only two files, with those names, both in one folder.
- Before an export writes a file, it checks that a path for that name doesn't lead to an input or the
  plan's file. It also compares the path that a save would write to, in case that doesn't exist yet.
- An export changes neither the plan nor whether it counts as saved.

**Saving and quitting**
- Only a save or an export writes a file. A save writes only to the plan's path, and first checks
  that this doesn't lead to an input.
- A plan that has moves, or has following on, counts as saved only if its text is what the editor
  carried on from, or after a write of that text has succeeded. It still counts as saved if someone
  then changes or deletes the file.
- A plan that was redrafted at the start isn't replaced until you press `y` in the save's question, or
  a save has found its file gone or already up to date.
- No key quits unless the plan counts as saved, except `d`, for discard, and Ctrl-C. A signal or a
  closed terminal also ends the program, saved or not.

A save or an export would miss a link that's made in the instant between its check and its write.

## What's checked as it runs
The program checks that no word of a name or a pattern has `/`, `+` or `#`, and that a plan's file has
the right shape. It also checks any index or arithmetic that the compiler hasn't proved safe.

## What's only tested
Many tests draw small brokers and moves at random, and compare the program with a slow, plain model of
its rules (src/model.tests), with following off and on.

**Reading**
- Reading the input files into topics and listeners is only tested, and so is handing those and the
  saved moves and switch to the plan. The file that comes of a random broker's text is compared with
  the model.

**Subscriptions**
- Tests show that drafts are short, and that none of their patterns could be narrowed to overlap less.
  For up to a dozen topics they're compared with the shortest possible, and if they overlap, with every
  set of their size. Deep trees in which one level tells the topics apart are compared with the
  shortest too. On other large trees a draft may be longer than it needs to be.
- The proofs don't rule out a needless flag. It's only tested that a followed set has no extra
  patterns, that the program always sees when one pattern covers another, and that it gives up only
  above 64.
- It's only tested that the plan keeps the winner of a tie, and that a shorter draft does win.

**The screen and the keys**
- Turning keys into a move is only tested, and so is everything that's drawn. The listeners' rows,
  with their words, flags and order, are compared with the model. So are their gains and losses, the
  tree's counts and the table of names. The patterns on the screen are compared with those that are
  saved. Each pattern's count of topics, the warning of an overlap and the reason for a flag have only
  examples.

**The plan's text**
- It's only tested that no row of `replacements` is repeated, and that one for a subscription with no
  known topic is never needless.
- It's only tested that the input files' readers give back each name and pattern whole, and that the
  program accepts its own text to carry on from.
- It's only tested that the program stops on an applied plan, and what it then says.

**Exporting**
- The text of both files is only tested. For random brokers it's compared with the model's names and
  the saved plan's replacements. The program has to read back from it just the plan's topics and
  subscriptions, even with random odd names (src/new_lists.tests).
- It's only tested that the files go in the plan's folder, and that the checks look at the right path.

**Saving and quitting**
- Tests show that Ctrl-C asks first, that `d` only quits as an answer to that question, and that a save
  doesn't overwrite someone else's without asking. They also cover what a save's question says, and
  that it comes only when it should. Random keys move, follow, undo, save and quit, while the disk
  fails, someone else saves and the plan is edited by hand (src/quitting.tests).
- Simulated crashes show that a save is whole or absent. So is each exported file, and "Exported" is
  only said once both are written.

**Size**
- test/large.py reshapes 100,000 topics with 35,000 subscriptions, and checks the saved plan and an
  export with a matcher of its own. In test/shared_patterns.py, 10,000 listeners each pick ten of some
  shared patterns, in any order.

## What's slow
The screen waits for each move. In those two tests, a move takes up to two seconds, and an export about
a tenth of a second. A move can take ten seconds if every level has only a few different words. With
following on, the time and memory grow with the followed sets: 20,000 sets of 61 patterns each took two
seconds and a gigabyte, when measured by hand.

Two shapes are known to take much longer. Both start from the 100,000 names that have five levels of
ten words each, from `site0/bldg0/floor0/room0/m0` to `site9/bldg9/floor9/room9/m9`. The times are from
a faster machine and a slower one, with following off.

- **Merging two branches that share that naming scheme** is slow if only the branch told their topics
  apart. Put each name under `a` or `b` at random, and list just the subscriptions `x a/#` and `y b/#`.
  Moving `b` to `a` then takes 45 to 130 seconds.
- **100,000 subscriptions that have no wildcard** are slow too. Give each of 10,000 listeners one room's
  ten topics, by name. A swap of all topics then takes 25 to 75 seconds. On the slower machine,
  starting and undoing each take nearly 30.

## Finding your way in the code
To check a change, run `stet prove --thorough` and then `stet test --thorough --scripts`. These files
are in src/.

| To see | Start at |
|-|-|
| How the program starts, and reads its inputs | main.stet and inputs.stet |
| What the screen shows, and what each key does | view.stet and app.stet |
| What a move does to the names | moves.stet and plans.stet |
| What becomes of a subscription | decisions.stet |
| Where its new patterns come from | drafts.stet and followed_sets.stet, which replacements.stet checks |
| What a listener gains and loses | listeners.stet |
| What's in the plan's file | plan_file.stet |
| How it's saved, and when a save asks | saving.stet and known_file.stet |
| How the lists are exported | exporting.stet and new_lists.stet |

Each .tests file is named for the module or the feature that it tests. Those in src/scenarios/ run the
whole program on a simulated machine, with the helpers in src/main.tests, and the other shared helpers
are in src/helpers/. The scripts in test/ run the built program.
