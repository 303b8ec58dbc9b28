// Decides whether a subscription survives a renaming, and what replaces it if it doesn't. The
// drafts module proposes short patterns, but whether they're exact is settled here.
import ./drafts
import ./names { Name }
import ./patterns { Pattern, any_receives, is_listable, receives }
import ./topics { TopicId, Topics }

// An unchecked subscription is left alone too, but it matches no known topic, so nothing shows that
// it still works. With following on, such a one may be made to follow the topics that aren't
// listed.
pub type Repair = keep | unchecked | replace(List<Pattern>) | follow(List<Pattern>)

pub spec fn has_topic(pattern: Pattern, known: [Name]) -> Bool {
  any name in known { receives(pattern, name) }
}

pub spec fn still_works(pattern: Pattern, before: [Name], after: [Name]) -> Bool {
  before.size == after.size and every id in 0..before.size {
    receives(pattern, after[id]) == receives(pattern, before[id])
  }
}

// The set matches the known topics that the pattern did, under their new names, and no others, and
// the input files could list it.
pub spec fn is_replacement(
  set: [Pattern],
  pattern: Pattern,
  before: [Name],
  after: [Name],
) -> Bool {
  before.size == after.size
    and (every new_pattern in set { is_listable(new_pattern) })
    and every id in 0..before.size {
      any_receives(set, after[id]) == receives(pattern, before[id])
    }
}

// A subscription is kept exactly when it has known topics and still works.
pub spec fn is_right(repair: Repair, pattern: Pattern, before: [Name], after: [Name]) -> Bool {
  before.size == after.size and match repair {
    :keep => still_works(pattern, before, after) and has_topic(pattern, before)
    :unchecked => still_works(pattern, before, after) and not has_topic(pattern, before)
    :replace(set) =>
      not still_works(pattern, before, after) and is_replacement(set, pattern, before, after)
    :follow(set) => still_works(pattern, before, after)
      and not has_topic(pattern, before)
      and is_replacement(set, pattern, before, after)
  }
}

// Without following, only a subscription that must change is replaced, and each of its replacements
// matches a known topic.
pub spec fn is_for_known_topics(repair: Repair, after: [Name]) -> Bool {
  match repair {
    :keep | :unchecked => true
    :replace(set) => every new_pattern in set { has_topic(new_pattern, after) }
    :follow(_) => false
  }
}

pub fn repair(pattern: Pattern, before: Topics, after: Topics) -> Repair {
  require before.names.size == after.names.size
  claim is_right(result, pattern, before.names, after.names)
  claim is_for_known_topics(result, after.names)

  wanted = before.matching(pattern)
  if survives(pattern, wanted, before, after) {
    return if wanted.is_empty() { :unchecked } else { :keep }
  }

  :replace(draft(pattern, wanted, before, after))
}

spec fn are_topics_of(ids: [TopicId], pattern: Pattern, known: [Name]) -> Bool {
  (every id in ids { id < known.size })
    and every id, name in known { ids.has(id) == receives(pattern, name) }
}

pub fn survives(pattern: Pattern, wanted: [TopicId], before: Topics, after: Topics) -> Bool {
  require before.names.size == after.names.size
  proved require are_topics_of(wanted, pattern, before.names)
  claim result == still_works(pattern, before.names, after.names)

  loses_nothing = wanted.all(id => pattern.matches(after.names[id]))
  loses_nothing and after.matching(pattern).all(id => pattern.matches(before.names[id]))
}

pub fn draft(pattern: Pattern, wanted: [TopicId], before: Topics, after: Topics) -> List<Pattern> {
  require before.names.size == after.names.size
  proved require are_topics_of(wanted, pattern, before.names)
  claim is_replacement(result, pattern, before.names, after.names)
  claim every new_pattern in result { has_topic(new_pattern, after.names) }

  set = make_exact(drafts.propose(pattern, wanted, before, after), wanted, after)
  prove every new_pattern in set {
    every name in after.names {
      if receives(new_pattern, name) { is_listable(new_pattern) }
    }
  } by {
    patterns.matching_is_listable(new_pattern, name)
  }

  set
}

// Drops any proposal that matches too much or nothing, and then lists by name any topic that's left
// out.
fn make_exact(proposals: [Pattern], wanted: [TopicId], known: Topics) -> List<Pattern> {
  require every id in wanted { id < known.names.size }
  claim every id, name in known.names { any_receives(result, name) == wanted.has(id) }
  claim every pattern in result { has_topic(pattern, known.names) }

  allowed = Set.of(wanted)
  var set = List<Pattern>(), covered = Set<TopicId>()
  for proposal in proposals {
    invariant every id, name in known.names { any_receives(set, name) == covered.has(id) }
    invariant every id, _ in known.names {
      if covered.has(id) { wanted.has(id) }
    }

    matched = known.matching(proposal)
    if not matched.is_empty() and matched.all(id => allowed.has(id)) {
      covered.extend(matched)
      set.push(proposal)
    }
  }

  for at, next in wanted {
    invariant every id, name in known.names {
      any_receives(set, name) == (covered.has(id) or wanted[..at].has(id))
    }

    if not covered.has(next) { set.push(patterns.exactly(known.names[next])) }
  }

  set
}
