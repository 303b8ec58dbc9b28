// The file that a plan is saved in. The table of names and the replacements are in one file, so
// that a crash can't leave one newer than the other.
import json { Json }
import ./moves { Move }
import ./names
import ./plans { Plan }

// `moves` is there for carrying on later. The rest is worked out from it again then.
data SavedPlan {
  names: List<SavedName>,
  replacements: List<SavedReplacement>,
  moves: List<SavedMove>,
}

data SavedName { old_name: Text, new_name: Text }
data SavedReplacement { listener: Text, old_pattern: Text, new_patterns: List<Text> }
type SavedMove = move(SavedBranchMove) | swap(SavedSwap)
data SavedBranchMove { branch: List<Word>, to: List<Word> }
data SavedSwap { branch: List<Word>, first: LevelNumber, second: LevelNumber }

type Word = Text where is_word(it), "can't have /, +, # or a control character"

// Levels count from 1 here, as on the screen.
type LevelNumber = Int where 1 <= it <= Size.largest()

SavedPlan is Json { is_saved = true }

SavedName is Json {
  old_name as "old"
  new_name as "new"
}

SavedReplacement is Json {
  old_pattern as "old"
  new_patterns as "new"
}

SavedMove is Json { tag = :member("type") }

fn is_word(text: Str) -> Bool {
  not text.has('/') and not names.has_wildcard(text) and names.is_printable(text)
}

pub fn encode(plan: Plan) -> Text {
  saved = SavedPlan {
    names: plan.renamed().map(id => SavedName {
      old_name: names.spell(plan.original.topics.names[id]),
      new_name: names.spell(plan.topics.names[id]),
    }),
    replacements: replacements(plan),
    moves: plan.moves.map(move => saved_move(move)),
  }

  json.pretty(json.encode(saved)) + "\n"
}

fn replacements(plan: Plan) -> List<SavedReplacement> {
  var rows = List<SavedReplacement>()
  for position, listener in plan.original.listeners {
    for at, pattern in listener.patterns {
      :replace(set) = plan.outcomes[position].repairs[at] else continue
      rows.push(SavedReplacement {
        listener: listener.name,
        old_pattern: pattern.spell(),
        new_patterns: set.map(new_pattern => new_pattern.spell()),
      })
    }
  }

  rows
}

fn saved_move(move: Move) -> SavedMove {
  match move {
    :move_branch(from, to) => :move(SavedBranchMove { branch: words(from), to: words(to) })
    :swap_levels(branch, first, second) =>
      :swap(SavedSwap { branch: words(branch), first: first + 1, second: second + 1 })
  }
}

fn words(name: [Text]) -> List<Word> { name.map(word => Word(word)) }

pub fn decode_moves(contents: [u8]) -> List<Move> {
  json.decode_strict<SavedPlan>(contents).moves.map(saved => match saved {
    :move(move) => Move.move_branch(name_of(move.branch), name_of(move.to))
    :swap(swap) => Move.swap_levels(name_of(swap.branch), swap.first - 1, swap.second - 1)
  })
}

fn name_of(saved: [Word]) -> names.Name { saved.map(word => "{word}") }
