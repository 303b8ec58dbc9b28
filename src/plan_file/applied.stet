// Recognizes a plan that has been applied to the topics. Making its moves again would turn a swap
// around, and a save would replace the table of names.
part of plan_file

// One of the known topics has a path that it seems to have got from the plan.
pub data AlreadyApplied { path: Text }

spec fn is_only_new(rows: [SavedName], path: [u8]) -> Bool {
  (any row in rows { row.new_name.trim() == path })
    and every row in rows { inputs.trim_line(row.old_name) != path }
}

// Returns a known topic's path that the plan has as new and not as old, if there is one.
fn find_only_new(rows: [SavedName], known: [Name]) -> Text? {
  claim (result is not none) == any name in known { is_only_new(rows, name.join("/")) }
  claim if result is some(path) { is_only_new(rows, path) }

  // A plan from an earlier version may have a name that the topics file lists only as trimmed, or
  // an old one that begins with a byte-order mark.
  new_paths = Set.of(rows.map(row => copy row.new_name.trim()))
  old_paths = Set.of(rows.map(row => copy inputs.trim_line(row.old_name)))
  for name in known {
    path = names.spell(name)
    if new_paths.has(path) and not old_paths.has(path) { return path }
  }

  none
}
