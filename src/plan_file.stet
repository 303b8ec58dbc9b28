// The shape of the file that a plan is saved in. The table of names and the replacements are in one
// file, so that a crash can't leave one newer than the other.
part plan_file/writing, plan_file/rules, plan_file/reading, plan_file/applied

import json { Json }
import ./inputs
import ./listeners { Listener }
import ./moves { Move }
import ./names { Name, survives_trimming }
import ./patterns { Pattern, broker_delivers, spelling }
import ./plans { Choices, Plan }

// `moves` and `follow` are there for carrying on later. The rest is worked out from them again
// then. With following off, the file has neither `listed_only` nor `follow`.
data SavedPlan {
  names: List<SavedName>,
  replacements: List<SavedReplacement>,
  listed_only: List<SavedFlag>? = none,
  moves: List<SavedMove>,
  follow: Bool? = none,
}

data SavedName { old_name: Text, new_name: Text }
data SavedReplacement { listener: Text, old_pattern: Text, new_patterns: List<Text> }
data SavedFlag { listener: Text, old_pattern: Text }
type SavedMove = move(SavedBranchMove) | swap(SavedSwap)
data SavedBranchMove { branch: List<SavedWord>, to: List<SavedWord> }
data SavedSwap { branch: List<SavedWord>, first: LevelNumber, second: LevelNumber }

// A `names.Word` that's safe to show too, since a file may have been edited by hand.
type SavedWord = Text where is_saved_word(it), "can't have /, +, # or a control character"

// Levels count from 1 here, as on the screen.
type LevelNumber = Int where 1 <= it <= Size.largest()

SavedPlan is Json { is_saved = true }

SavedName is Json {
  old_name as "old"
  new_name as "new"
}

SavedReplacement is Json {
  old_pattern as "old"
  new_patterns as "new"
}

SavedFlag is Json { old_pattern as "old" }
SavedMove is Json { tag = :member("type") }

fn is_saved_word(text: Str) -> Bool {
  not text.has('/') and not names.has_wildcard(text) and names.is_printable(text)
}
