# Topic Tree Mover

A full-screen editor for a message broker's tree of topics. Move a branch or swap two levels, and it
shows which listeners would gain or lose messages, and drafts patterns that give each of them the
same topics as before. It saves those with a table of old and new names. It never contacts a broker.

    stet build
    tmp/main example/topics.txt example/subscriptions.txt tmp/plan.json

Go down to `home`, press `s` and Enter, and then Tab and Down to see that `heating` now needs
`home/temp/+`. Press `w` to save, and `q` to quit. Run it again, and it carries on from the plan.

| Key | What it does |
|-|-|
| ↑ ↓ ← → | Select, fold and open. Tab goes to the next panel |
| m | Move or rename the selected branch. `PATH/` moves it into PATH, and an empty path lifts what's in it to the top |
| s | Swap two levels below the selected branch. Space marks a level |
| u, r | Undo and redo |
| t | Show the table of old and new names |
| w, q | Save, and quit |

## Files
The first file has a topic on each line. The second has a listener's name, a space and one pattern
on each line. Patterns are MQTT's: `+` is one level, and a final `#` is a whole branch. Blank lines
and those that begin with `#` are skipped.

The plan is JSON. `names` has the old and new name of each renamed topic. `replacements` has each
subscription that must change, as `{"listener": "heating", "old": "home/+/temp", "new":
["home/temp/+"]}`. Remove all of a listener's old patterns before you add its new ones, since a
pattern can be both. `moves` is for carrying on.

Replacements are exact for the topics that you listed. For a topic that's added later they can match
more or less than the old pattern would have, so read them before you apply them.

## What's proved
- A subscription is left alone exactly when it still matches the same topics. Otherwise its
  replacements match exactly the known topics that it did, under their new names.
- No two topics have the same path. A move is refused exactly when it would give two topics one
  path, or a topic an unusable one, and the plan is then as it was.
- A move loses no topic, gives each the name that it should, and renames nothing outside its branch.
- The sets of topics that a listener would gain and lose are right, as is the set of renamed topics.

## What's only tested
- That drafts are short. For up to a dozen topics they're compared with the shortest possible. On
  large trees the search has a budget, and a draft may be longer than it needs to be.
- Reading the files, writing names and patterns as text, and everything on the screen, including its
  counts.
- That undo, redo and carrying on replay the right moves.
- That a save is whole or absent after a crash, and doesn't overwrite someone else's without asking.
- Size. test/large.py reshapes 100,000 topics with 10,000 subscriptions, and checks the saved plan
  with a matcher of its own. A move takes one or two seconds there, and the screen waits for it.
