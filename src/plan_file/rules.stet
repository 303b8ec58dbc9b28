// What `encode` is proved to write. These rules are about the text that's in the file, as a broker
// would take it, and no code runs them.
part of plan_file

// All that a file has to say of a plan.
spec fn describes(file: SavedPlan, plan: Plan) -> Bool {
  lists_names(file.names, plan)
    and lists_replacements(file.replacements, plan)
    and lists_sets(file.replacements, plan)
    and all_survive_trimming(file)
    and if plan.is_following {
      file.follow == true and file.listed_only is some(rows) and lists_flags(rows, plan)
    } else {
      file.follow is none and file.listed_only is none
    }
}

spec fn old_path(plan: Plan, id: Int) -> [u8] {
  (plan.original.topics.names.get(id) else []).join("/")
}

spec fn new_path(plan: Plan, id: Int) -> [u8] { (plan.topics.names.get(id) else []).join("/") }

spec fn is_row_of(row: SavedName, plan: Plan, id: Int) -> Bool {
  row.old_name == old_path(plan, id) and row.new_name == new_path(plan, id)
}

// Every topic whose path has changed has one row, and there are no others.
spec fn lists_names(rows: [SavedName], plan: Plan) -> Bool {
  count = plan.topics.names.size
  (every id in 0..count {
    old_path(plan, id) == new_path(plan, id) or any row in rows { is_row_of(row, plan, id) }
  })
    and (every row in rows {
      row.old_name != row.new_name and any id in 0..count { is_row_of(row, plan, id) }
    })
    and rows.all_distinct(row => row.old_name)
}

spec fn must_change(pattern: [u8], plan: Plan) -> Bool {
  any id in 0..plan.topics.names.size {
    broker_delivers(pattern, new_path(plan, id)) != broker_delivers(pattern, old_path(plan, id))
  }
}

// A broker that's given the new patterns delivers the same topics as it did for the old one.
spec fn is_exact(row: SavedReplacement, plan: Plan) -> Bool {
  every id in 0..plan.topics.names.size {
    (any pattern in row.new_patterns { broker_delivers(pattern, new_path(plan, id)) })
      == broker_delivers(row.old_pattern, old_path(plan, id))
  }
}

spec fn is_subscribed(row: SavedReplacement, plan: Plan) -> Bool {
  any listener in plan.original.listeners {
    listener.name == row.listener
      and any pattern in listener.patterns { spelling(pattern) == row.old_pattern }
  }
}

spec fn has_row(rows: [SavedReplacement], listener: Text, pattern: [u8]) -> Bool {
  any row in rows { row.listener == listener and row.old_pattern == pattern }
}

spec fn may_be_replaced(pattern: [u8], plan: Plan) -> Bool {
  must_change(pattern, plan)
    or (plan.is_following and every id in 0..plan.topics.names.size {
      not broker_delivers(pattern, old_path(plan, id))
    })
}

// Every subscription that must change has an exact replacement. With following on, so may one that
// matches no known topic, and there are no others.
spec fn lists_replacements(rows: [SavedReplacement], plan: Plan) -> Bool {
  (every listener in plan.original.listeners {
    every pattern in listener.patterns {
      if must_change(spelling(pattern), plan) { has_row(rows, listener.name, spelling(pattern)) }
    }
  })
    and every row in rows {
      is_subscribed(row, plan) and may_be_replaced(row.old_pattern, plan) and is_exact(row, plan)
    }
}

spec fn is_row_for(
  row: SavedReplacement,
  listener: Listener,
  pattern: Pattern,
  set: [Pattern],
) -> Bool {
  row.listener == listener.name
    and row.old_pattern == spelling(pattern)
    and row.new_patterns == set.map(member => spelling(member))
}

// Each set of patterns that the plan has decided on is written as it is.
spec fn lists_sets(rows: [SavedReplacement], plan: Plan) -> Bool {
  every position, listener in plan.original.listeners {
    every at, pattern in listener.patterns {
      if plan.outcomes[position].decisions[at].new_patterns is some(set) {
        any row in rows { is_row_for(row, listener, pattern, set) }
      }
    }
  }
}

spec fn is_flag_for(row: SavedFlag, listener: Listener, pattern: Pattern) -> Bool {
  row.listener == listener.name and row.old_pattern == spelling(pattern)
}

// Every flagged subscription has a row, and there are no others.
spec fn lists_flags(rows: [SavedFlag], plan: Plan) -> Bool {
  (every position, listener in plan.original.listeners {
    every at, pattern in listener.patterns {
      plan.outcomes[position].decisions[at].flag is none
        or any row in rows { is_flag_for(row, listener, pattern) }
    }
  })
    and every row in rows {
      any position, listener in plan.original.listeners {
        any at, pattern in listener.patterns {
          plan.outcomes[position].decisions[at].flag is not none
            and is_flag_for(row, listener, pattern)
        }
      }
    }
}

// The input files trim their lines, so they could list no other name or pattern.
spec fn all_survive_trimming(file: SavedPlan) -> Bool {
  (every row in file.names {
    survives_trimming(row.old_name) and survives_trimming(row.new_name)
  })
    and every row in file.replacements {
      every pattern in row.new_patterns { survives_trimming(pattern) }
    }
}
