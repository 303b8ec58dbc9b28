// Turns a plan into the text of its file.
part of plan_file

pub fn encode(plan: Plan) -> Text {
  claim json.try_decode<SavedPlan>(result) is some(file) and describes(file, plan)

  // std doesn't claim that its strict reader accepts what `pretty` writes, so that's only tested.
  claim every known: List<Name> {
    if decode_choices(result, known) returns choices { choices == plan.choices() }
  }

  saved = SavedPlan {
    names: name_rows(plan),
    replacements: replacement_rows(plan),
    listed_only: if plan.is_following { flag_rows(plan) } else { none },
    moves: plan.moves.map(move => saved_move(move)),
    follow: if plan.is_following { true } else { none },
  }

  file_text(saved)
}

fn file_text(saved: SavedPlan) -> Text {
  claim json.try_decode<SavedPlan>(result) == saved
  claim if json.decode_strict<SavedPlan>(result) returns file { file == saved }

  json.pretty(json.encode(saved)) + "\n"
}

fn name_rows(plan: Plan) -> List<SavedName> {
  claim lists_names(result, plan)
  claim every row in result {
    survives_trimming(row.old_name) and survives_trimming(row.new_name)
  }

  prove every id, name in plan.topics.names { new_path(plan, id).parts('/') == name } by {
    names.levels_read_back(name)
  }

  prove every id, name in plan.original.topics.names { old_path(plan, id).parts('/') == name } by {
    names.levels_read_back(name)
  }

  prove every name in plan.topics.names { survives_trimming(name.join("/")) } by {
    names.usable_survives_trimming(name)
  }

  prove every name in plan.original.topics.names { survives_trimming(name.join("/")) } by {
    names.usable_survives_trimming(name)
  }

  plan.renamed().map(id => SavedName {
    old_name: names.spell(plan.original.topics.names[id]),
    new_name: names.spell(plan.topics.names[id]),
  })
}

// As text, a pattern matches the same topics as it does in the program, under either naming.
proof fn spelling_matches_the_same(pattern: Pattern, plan: Plan) {
  claim every id, name in plan.topics.names {
    broker_delivers(spelling(pattern), new_path(plan, id)) == patterns.receives(pattern, name)
  } by {
    patterns.spelling_keeps_meaning(pattern, name)
  }

  claim every id, name in plan.original.topics.names {
    broker_delivers(spelling(pattern), old_path(plan, id)) == patterns.receives(pattern, name)
  } by {
    patterns.spelling_keeps_meaning(pattern, name)
  }
}

// Returns none if this listener's subscription is left alone.
fn replacement_row(plan: Plan, position: Size, at: Size) -> SavedReplacement? {
  spec subscriber = plan.original.listeners[position]
  require position < plan.original.listeners.size
  require at < plan.original.listeners[position].patterns.size
  claim if must_change(spelling(subscriber.patterns[at]), plan) { result is not none }
  claim if plan.outcomes[position].decisions[at].new_patterns is some(set) {
    result is some(row) and is_row_for(row, subscriber, subscriber.patterns[at], set)
  }

  claim if result is some(row) {
    row.listener == subscriber.name
      and row.old_pattern == spelling(subscriber.patterns[at])
      and may_be_replaced(row.old_pattern, plan)
      and is_exact(row, plan)
      and every pattern in row.new_patterns { survives_trimming(pattern) }
  }

  listener = plan.original.listeners[position]
  proof spelling_matches_the_same(listener.patterns[at], plan)
  set = plan.outcomes[position].decisions[at].new_patterns else return none
  prove every pattern in set {
    every id, name in plan.topics.names {
      broker_delivers(spelling(pattern), new_path(plan, id)) == patterns.receives(pattern, name)
    }
  } by {
    spelling_matches_the_same(pattern, plan)
  }

  prove every pattern in set { survives_trimming(spelling(pattern)) } by {
    patterns.listable_survives_trimming(pattern)
  }

  new_patterns = set.map(new_pattern => new_pattern.spell())
  prove every id, name in plan.topics.names {
    (any text in new_patterns { broker_delivers(text, new_path(plan, id)) })
      == patterns.any_receives(set, name)
  }

  SavedReplacement {
    listener: listener.name,
    old_pattern: listener.patterns[at].spell(),
    new_patterns,
  }
}

fn replacement_rows(plan: Plan) -> List<SavedReplacement> {
  claim lists_replacements(result, plan) and lists_sets(result, plan)
  claim every row in result {
    every pattern in row.new_patterns { survives_trimming(pattern) }
  }

  var rows = List<SavedReplacement>()
  for position, listener in plan.original.listeners {
    for at in 0..listener.patterns.size {
      if replacement_row(plan, position, at) is some(row) { rows.push(row) }
    }
  }

  rows
}

fn flag_rows(plan: Plan) -> List<SavedFlag> {
  claim lists_flags(result, plan)

  var rows = List<SavedFlag>()
  for position, listener in plan.original.listeners {
    for at, pattern in listener.patterns {
      if plan.outcomes[position].decisions[at].flag is not none {
        rows.push(SavedFlag { listener: listener.name, old_pattern: pattern.spell() })
      }
    }
  }

  rows
}

fn saved_move(move: Move) -> SavedMove {
  match move {
    :move_branch(from, to) =>
      :move(SavedBranchMove { branch: saved_words(from), to: saved_words(to) })
    :swap_levels(branch, first, second) =>
      :swap(SavedSwap { branch: saved_words(branch), first: first + 1, second: second + 1 })
  }
}

fn saved_words(name: [Text]) -> List<SavedWord> { name.map(word => SavedWord(word)) }
