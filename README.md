# Topic Tree Mover

A full-screen editor for a message broker's tree of topics. Move a branch or swap two levels, and it
shows which listeners would gain or lose messages, and drafts patterns that give each of them the
same topics as before. It saves those with a table of old and new names. It never contacts a broker.

    stet build
    tmp/main example/topics.txt example/subscriptions.txt tmp/plan.json

Go down to `home`, press `s` and Enter, and then Tab and Down to see that `heating` now needs
`home/temp/+`. Press `w` to save, and `q` to quit. Run it again, and it carries on from the plan.

| Key | What it does |
|-|-|
| ↑ ↓ ← → | Select, fold and open. Tab goes to the next panel |
| m | Move or rename the selected branch. `PATH/` moves it into PATH, and an empty path lifts what's in it to the top |
| s | Swap two levels below the selected branch. Space marks a level |
| u, r | Undo and redo |
| t | Show the table of old and new names |
| w, q | Save, and quit |

A move or a swap of "all topics" leaves in place those that begin with `$`, such as `$SYS/uptime`,
since they're the broker's own. To move such a branch, select it.

## Files
The first file has a topic on each line. The second has a listener's name, a space and one pattern
on each line. If that name has spaces, put a tab before the pattern. Patterns are MQTT's: `+` is one
level, and a final `#` is a whole branch. Blank lines and those that begin with `#` are skipped.

Each line is trimmed, and so is its pattern, so a topic `home/temp ` is taken for `home/temp`. A move
or a swap that would make a name begin or end with a space is refused.

A listener with nothing to rewrite reads "unchecked" if one of its subscriptions matches none of the
topics that you listed. That may be a slip in its line or a topic that's missing, so look at it.

The plan is JSON. `names` has the old and new name of each renamed topic. `replacements` has each
subscription that must change, as `{"listener": "heating", "old": "home/+/temp", "new":
["home/temp/+"]}`. Remove all of a listener's old patterns before you add its new ones, since a
pattern can be both. `moves` is for carrying on.

Replacements are exact for the topics that you listed. For a topic that's added later they can match
more or less than the old pattern would have, so read them before you apply them.

Some brokers deliver a copy for each pattern that matches, so the screen warns if a subscription's
replacements overlap. With up to a dozen known topics, they do so only if every exact set of that
size does. With more, no pattern could be narrowed to overlap less, but a wholly different set of the
same size might avoid it.

Once you've applied a plan, give another path for the next one. If the topics file lists a name that
the saved plan has as new and not as old, the program takes the plan for applied. It names that
topic, leaves the file alone and exits with code 1. A plan that only exchanges names, such as `d/1/2`
with `d/2/1`, can't be recognized this way, and carries on as if it hadn't been applied.

## What's proved
These hold for any topics and subscriptions once they've been read, and for any moves.

**Subscriptions**
- A subscription is left alone exactly when it still matches the same topics. Otherwise its
  replacements match exactly the known topics that it did, under their new names.
- A listener counts as unchanged exactly when each of its subscriptions matches some known topic,
  and the same ones as before. It counts as one to rewrite exactly when one of them must change, and
  otherwise as unchecked. The words on the screen, and their order, are only tested.
- Each listener's counts of gained and lost topics are right. The list that's given to the screen
  has every listener once, and the selected one's details name just the topics that it would gain
  and lose under the current plan. Drawing them is only tested.

**Moves**
- No two topics have the same path, and none has an unusable one, as NOTES.md defines that. No move
  gives a topic a new name that begins with a byte-order mark.
- A move is made unless it would break those rules or rename nothing. If it isn't made, only the
  notice changes. Turning keys into a move is only tested.
- A move loses no topic, gives each the name that it should, and renames nothing outside its branch.
  A move or a swap of all topics renames none that begins with `$`.
- A plan's names are always those that its moves lead to from the names that were loaded. Replaying
  a list of moves is refused exactly when one of them would, in its turn, break those rules.
- Undo takes back just the last move, and redo makes the last undone one again. Neither can be
  refused.

**The plan's text, read back as JSON**
- `names` has one row for each topic whose path has changed, and no others.
- `replacements` has a row for each subscription that must change, and for no other. As written, a
  row's new patterns match the same topics as its old one, by MQTT's rule. That no row is repeated
  is only tested.
- No name and no new pattern in it is empty, or would be changed by trimming. That the input files'
  readers give back each name and pattern whole is only tested.
- If the program accepts that text to carry on from, it gets the plan's own moves. That it does
  accept it is only tested.
- A plan's file that has the right shape is taken for applied exactly when one of the topics has a
  name that's new in it, once trimmed, and not old. That the program then stops, and what it says,
  is only tested.

**Saving and quitting**
- Only a save writes a file, and only to the plan's path. It first checks that this doesn't lead to
  an input. A link that's made in the instant after that check would be missed.
- A plan that has moves counts as saved only if its text is what the editor carried on from, or
  after a write of that text has succeeded.
- The view quits only if the plan counts as saved, or `d` is pressed. Ctrl-C is outside this proof,
  since the terminal library ends the program for it.

The proofs are about calls that return, so they don't rule out a panic. They take on trust the
terminal library's keys and the system's file calls.

## What's checked as it runs
- No word of a name or a pattern has `/`, `+` or `#`, and a plan's file has the right shape.
- Indexes and arithmetic that the compiler hasn't proved safe.

## What's only tested
- That drafts are short, and that none of their patterns could be narrowed to overlap less. For up
  to a dozen topics they're compared with the shortest possible, and if they overlap, with every set
  of their size. Deep trees in which one level tells the topics apart are compared with the shortest
  too. On other large trees a draft may be longer than it needs to be.
- Reading the input files into topics and listeners, and handing those and the saved moves to the
  plan. Small brokers and moves are drawn at random, and the file that comes of their text is
  compared with a plain model (src/model.tests).
- Everything that's drawn. The listeners' rows, their gains and losses, the tree's counts and the
  table of names are compared with that model, and the patterns on the screen with those that are
  saved. Each pattern's count of topics, and the warning of an overlap, have only examples.
- That Ctrl-C asks first, that `d` only quits as an answer to that question, and that a save doesn't
  overwrite someone else's without asking. Random keys move, undo, save and quit, while the disk
  fails and someone else saves (src/quitting.tests).
- That a save is whole or absent after a crash.
- Size. test/large.py reshapes 100,000 topics with 35,000 subscriptions, and checks the saved plan
  with a matcher of its own. A move takes one or two seconds there, and the screen waits for it. It
  can take ten if every level has only a few different words.
