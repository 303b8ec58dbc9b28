// The file that a plan is saved in. The table of names and the replacements are in one file, so
// that a crash can't leave one newer than the other.
import json { Json }
import ./inputs
import ./listeners { Listener }
import ./moves { Move }
import ./names { Name, survives_trimming }
import ./patterns { Pattern, broker_delivers, spelling }
import ./plans { Choices, Plan }

// `moves` and `follow` are there for carrying on later. The rest is worked out from them again
// then. With following off, the file has neither `listed_only` nor `follow`.
data SavedPlan {
  names: List<SavedName>,
  replacements: List<SavedReplacement>,
  listed_only: List<SavedFlag>? = none,
  moves: List<SavedMove>,
  follow: Bool? = none,
}

data SavedName { old_name: Text, new_name: Text }
data SavedReplacement { listener: Text, old_pattern: Text, new_patterns: List<Text> }
data SavedFlag { listener: Text, old_pattern: Text }
type SavedMove = move(SavedBranchMove) | swap(SavedSwap)
data SavedBranchMove { branch: List<SavedWord>, to: List<SavedWord> }
data SavedSwap { branch: List<SavedWord>, first: LevelNumber, second: LevelNumber }

// A `names.Word` that's safe to show too, since a file may have been edited by hand.
type SavedWord = Text where is_saved_word(it), "can't have /, +, # or a control character"

// Levels count from 1 here, as on the screen.
type LevelNumber = Int where 1 <= it <= Size.largest()

SavedPlan is Json { is_saved = true }

SavedName is Json {
  old_name as "old"
  new_name as "new"
}

SavedReplacement is Json {
  old_pattern as "old"
  new_patterns as "new"
}

SavedFlag is Json { old_pattern as "old" }
SavedMove is Json { tag = :member("type") }

fn is_saved_word(text: Str) -> Bool {
  not text.has('/') and not names.has_wildcard(text) and names.is_printable(text)
}

// The rules below are about the text that's in the file, as a broker would take it.

spec fn old_path(plan: Plan, id: Int) -> [u8] {
  (plan.original.topics.names.get(id) else []).join("/")
}

spec fn new_path(plan: Plan, id: Int) -> [u8] { (plan.topics.names.get(id) else []).join("/") }

spec fn is_row_of(row: SavedName, plan: Plan, id: Int) -> Bool {
  row.old_name == old_path(plan, id) and row.new_name == new_path(plan, id)
}

// Every topic whose path has changed has one row, and there are no others.
spec fn lists_names(rows: [SavedName], plan: Plan) -> Bool {
  count = plan.topics.names.size
  (every id in 0..count {
    old_path(plan, id) == new_path(plan, id) or any row in rows { is_row_of(row, plan, id) }
  })
    and (every row in rows {
      row.old_name != row.new_name and any id in 0..count { is_row_of(row, plan, id) }
    })
    and rows.all_distinct(row => row.old_name)
}

spec fn must_change(pattern: [u8], plan: Plan) -> Bool {
  any id in 0..plan.topics.names.size {
    broker_delivers(pattern, new_path(plan, id)) != broker_delivers(pattern, old_path(plan, id))
  }
}

// A broker that's given the new patterns delivers the same topics as it did for the old one.
spec fn is_exact(row: SavedReplacement, plan: Plan) -> Bool {
  every id in 0..plan.topics.names.size {
    (any pattern in row.new_patterns { broker_delivers(pattern, new_path(plan, id)) })
      == broker_delivers(row.old_pattern, old_path(plan, id))
  }
}

spec fn is_subscribed(row: SavedReplacement, plan: Plan) -> Bool {
  any listener in plan.original.listeners {
    listener.name == row.listener
      and any pattern in listener.patterns { spelling(pattern) == row.old_pattern }
  }
}

spec fn has_row(rows: [SavedReplacement], listener: Text, pattern: [u8]) -> Bool {
  any row in rows { row.listener == listener and row.old_pattern == pattern }
}

spec fn may_be_replaced(pattern: [u8], plan: Plan) -> Bool {
  must_change(pattern, plan)
    or (plan.is_following and every id in 0..plan.topics.names.size {
      not broker_delivers(pattern, old_path(plan, id))
    })
}

// Every subscription that must change has an exact replacement. With following on, so may one that
// matches no known topic, and there are no others.
spec fn lists_replacements(rows: [SavedReplacement], plan: Plan) -> Bool {
  (every listener in plan.original.listeners {
    every pattern in listener.patterns {
      if must_change(spelling(pattern), plan) { has_row(rows, listener.name, spelling(pattern)) }
    }
  })
    and every row in rows {
      is_subscribed(row, plan) and may_be_replaced(row.old_pattern, plan) and is_exact(row, plan)
    }
}

spec fn is_row_for(
  row: SavedReplacement,
  listener: Listener,
  pattern: Pattern,
  set: [Pattern],
) -> Bool {
  row.listener == listener.name
    and row.old_pattern == spelling(pattern)
    and row.new_patterns == set.map(member => spelling(member))
}

// Each set of patterns that the plan has decided on is written as it is.
spec fn lists_sets(rows: [SavedReplacement], plan: Plan) -> Bool {
  every position, listener in plan.original.listeners {
    every at, pattern in listener.patterns {
      if plan.outcomes[position].decisions[at].new_patterns is some(set) {
        any row in rows { is_row_for(row, listener, pattern, set) }
      }
    }
  }
}

spec fn is_flag_for(row: SavedFlag, listener: Listener, pattern: Pattern) -> Bool {
  row.listener == listener.name and row.old_pattern == spelling(pattern)
}

// Every flagged subscription has a row, and there are no others.
spec fn lists_flags(rows: [SavedFlag], plan: Plan) -> Bool {
  (every position, listener in plan.original.listeners {
    every at, pattern in listener.patterns {
      plan.outcomes[position].decisions[at].flag is none
        or any row in rows { is_flag_for(row, listener, pattern) }
    }
  })
    and every row in rows {
      any position, listener in plan.original.listeners {
        any at, pattern in listener.patterns {
          plan.outcomes[position].decisions[at].flag is not none
            and is_flag_for(row, listener, pattern)
        }
      }
    }
}

// The input files trim their lines, so they could list no other name or pattern.
spec fn all_survive_trimming(file: SavedPlan) -> Bool {
  (every row in file.names {
    survives_trimming(row.old_name) and survives_trimming(row.new_name)
  })
    and every row in file.replacements {
      every pattern in row.new_patterns { survives_trimming(pattern) }
    }
}

// All that a file has to say of a plan.
spec fn describes(file: SavedPlan, plan: Plan) -> Bool {
  lists_names(file.names, plan)
    and lists_replacements(file.replacements, plan)
    and lists_sets(file.replacements, plan)
    and all_survive_trimming(file)
    and if plan.is_following {
      file.follow == true and file.listed_only is some(rows) and lists_flags(rows, plan)
    } else {
      file.follow is none and file.listed_only is none
    }
}

pub fn encode(plan: Plan) -> Text {
  claim json.try_decode<SavedPlan>(result) is some(file) and describes(file, plan)

  // std doesn't claim that its strict reader accepts what `pretty` writes, so that's only tested.
  claim every known: List<Name> {
    if decode_choices(result, known) returns choices { choices == plan.choices() }
  }

  saved = SavedPlan {
    names: name_rows(plan),
    replacements: replacement_rows(plan),
    listed_only: if plan.is_following { flag_rows(plan) } else { none },
    moves: plan.moves.map(move => saved_move(move)),
    follow: if plan.is_following { true } else { none },
  }

  file_text(saved)
}

fn file_text(saved: SavedPlan) -> Text {
  claim json.try_decode<SavedPlan>(result) == saved
  claim if json.decode_strict<SavedPlan>(result) returns file { file == saved }

  json.pretty(json.encode(saved)) + "\n"
}

fn name_rows(plan: Plan) -> List<SavedName> {
  claim lists_names(result, plan)
  claim every row in result {
    survives_trimming(row.old_name) and survives_trimming(row.new_name)
  }

  prove every id, name in plan.topics.names { new_path(plan, id).parts('/') == name } by {
    names.levels_read_back(name)
  }

  prove every id, name in plan.original.topics.names { old_path(plan, id).parts('/') == name } by {
    names.levels_read_back(name)
  }

  prove every name in plan.topics.names { survives_trimming(name.join("/")) } by {
    names.usable_survives_trimming(name)
  }

  prove every name in plan.original.topics.names { survives_trimming(name.join("/")) } by {
    names.usable_survives_trimming(name)
  }

  plan.renamed().map(id => SavedName {
    old_name: names.spell(plan.original.topics.names[id]),
    new_name: names.spell(plan.topics.names[id]),
  })
}

// As text, a pattern matches the same topics as it does in the program, under either naming.
proof fn spelling_matches_the_same(pattern: Pattern, plan: Plan) {
  claim every id, name in plan.topics.names {
    broker_delivers(spelling(pattern), new_path(plan, id)) == patterns.receives(pattern, name)
  } by {
    patterns.spelling_keeps_meaning(pattern, name)
  }

  claim every id, name in plan.original.topics.names {
    broker_delivers(spelling(pattern), old_path(plan, id)) == patterns.receives(pattern, name)
  } by {
    patterns.spelling_keeps_meaning(pattern, name)
  }
}

// Returns none if this listener's subscription is left alone.
fn replacement_row(plan: Plan, position: Size, at: Size) -> SavedReplacement? {
  spec subscriber = plan.original.listeners[position]
  require position < plan.original.listeners.size
  require at < plan.original.listeners[position].patterns.size
  claim if must_change(spelling(subscriber.patterns[at]), plan) { result is not none }
  claim if plan.outcomes[position].decisions[at].new_patterns is some(set) {
    result is some(row) and is_row_for(row, subscriber, subscriber.patterns[at], set)
  }

  claim if result is some(row) {
    row.listener == subscriber.name
      and row.old_pattern == spelling(subscriber.patterns[at])
      and may_be_replaced(row.old_pattern, plan)
      and is_exact(row, plan)
      and every pattern in row.new_patterns { survives_trimming(pattern) }
  }

  listener = plan.original.listeners[position]
  proof spelling_matches_the_same(listener.patterns[at], plan)
  set = plan.outcomes[position].decisions[at].new_patterns else return none
  prove every pattern in set {
    every id, name in plan.topics.names {
      broker_delivers(spelling(pattern), new_path(plan, id)) == patterns.receives(pattern, name)
    }
  } by {
    spelling_matches_the_same(pattern, plan)
  }

  prove every pattern in set { survives_trimming(spelling(pattern)) } by {
    patterns.listable_survives_trimming(pattern)
  }

  new_patterns = set.map(new_pattern => new_pattern.spell())
  prove every id, name in plan.topics.names {
    (any text in new_patterns { broker_delivers(text, new_path(plan, id)) })
      == patterns.any_receives(set, name)
  }

  SavedReplacement {
    listener: listener.name,
    old_pattern: listener.patterns[at].spell(),
    new_patterns,
  }
}

fn replacement_rows(plan: Plan) -> List<SavedReplacement> {
  claim lists_replacements(result, plan) and lists_sets(result, plan)
  claim every row in result {
    every pattern in row.new_patterns { survives_trimming(pattern) }
  }

  var rows = List<SavedReplacement>()
  for position, listener in plan.original.listeners {
    for at in 0..listener.patterns.size {
      if replacement_row(plan, position, at) is some(row) { rows.push(row) }
    }
  }

  rows
}

fn flag_rows(plan: Plan) -> List<SavedFlag> {
  claim lists_flags(result, plan)

  var rows = List<SavedFlag>()
  for position, listener in plan.original.listeners {
    for at, pattern in listener.patterns {
      if plan.outcomes[position].decisions[at].flag is not none {
        rows.push(SavedFlag { listener: listener.name, old_pattern: pattern.spell() })
      }
    }
  }

  rows
}

fn saved_move(move: Move) -> SavedMove {
  match move {
    :move_branch(from, to) =>
      :move(SavedBranchMove { branch: saved_words(from), to: saved_words(to) })
    :swap_levels(branch, first, second) =>
      :swap(SavedSwap { branch: saved_words(branch), first: first + 1, second: second + 1 })
  }
}

fn saved_words(name: [Text]) -> List<SavedWord> { name.map(word => SavedWord(word)) }

// One of the known topics has a path that it seems to have got from the plan.
pub data AlreadyApplied { path: Text }

spec fn is_only_new(rows: [SavedName], path: [u8]) -> Bool {
  (any row in rows { row.new_name.trim() == path })
    and every row in rows { inputs.trim_line(row.old_name) != path }
}

// `known` is the topics that the moves are to be made on. If they were made there already, making
// them again would turn a swap around, and a save would replace the table of names.
pub fn decode_choices(contents: [u8], known: [Name]) -> Choices {
  claim if json.decode_strict<SavedPlan>(contents) returns file {
    fails == any name in known { is_only_new(file.names, name.join("/")) }
  }

  file = json.decode_strict<SavedPlan>(contents)
  if find_only_new(file.names, known) is some(path) { fail AlreadyApplied { path } }
  moves = file.moves.map(saved => match saved {
    :move(move) => Move.move_branch(name_of(move.branch), name_of(move.to))
    :swap(swap) => Move.swap_levels(name_of(swap.branch), swap.first - 1, swap.second - 1)
  })

  Choices { moves, is_following: file.follow == true }
}

fn find_only_new(rows: [SavedName], known: [Name]) -> Text? {
  claim (result is not none) == any name in known { is_only_new(rows, name.join("/")) }
  claim if result is some(path) { is_only_new(rows, path) }

  // A plan from an earlier version may have a name that the topics file lists only as trimmed, or
  // an old one that begins with a byte-order mark.
  new_paths = Set.of(rows.map(row => copy row.new_name.trim()))
  old_paths = Set.of(rows.map(row => copy inputs.trim_line(row.old_name)))
  for name in known {
    path = names.spell(name)
    if new_paths.has(path) and not old_paths.has(path) { return path }
  }

  none
}

fn name_of(saved: [SavedWord]) -> Name { saved.map(word => "{word}") }
