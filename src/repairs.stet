// Decides whether a subscription survives a renaming, and what replaces it if it doesn't. The
// drafts module proposes short patterns, but whether they're exact is settled here.
import ./drafts
import ./names { Name }
import ./patterns { Pattern, receives }
import ./topics { TopicId, Topics }

// An unchecked subscription is left alone too, but it matches no known topic, so nothing shows that
// it still works.
pub type Repair = keep | unchecked | replace(List<Pattern>)

pub spec fn has_topic(pattern: Pattern, known: [Name]) -> Bool {
  any name in known { receives(pattern, name) }
}

pub spec fn still_works(pattern: Pattern, before: [Name], after: [Name]) -> Bool {
  before.size == after.size and every id in 0..before.size {
    receives(pattern, after[id]) == receives(pattern, before[id])
  }
}

pub spec fn any_receives(set: [Pattern], name: [Text]) -> Bool {
  any pattern in set { receives(pattern, name) }
}

// A subscription is kept exactly when it still works. Otherwise its replacements match the topics
// that it did, under their new names, and no others. Each of them matches at least one.
pub spec fn is_right(repair: Repair, pattern: Pattern, before: [Name], after: [Name]) -> Bool {
  before.size == after.size and match repair {
    :keep => still_works(pattern, before, after) and has_topic(pattern, before)
    :unchecked => still_works(pattern, before, after) and not has_topic(pattern, before)
    :replace(set) => not still_works(pattern, before, after)
      and (every new_pattern in set { has_topic(new_pattern, after) })
      and every id in 0..before.size {
        any_receives(set, after[id]) == receives(pattern, before[id])
      }
  }
}

pub fn repair(pattern: Pattern, before: Topics, after: Topics) -> Repair {
  require before.names.size == after.names.size
  claim is_right(result, pattern, before.names, after.names)

  wanted = before.matching(pattern)
  loses_nothing = wanted.all(id => pattern.matches(after.names[id]))
  if loses_nothing and after.matching(pattern).all(id => pattern.matches(before.names[id])) {
    return if wanted.is_empty() { :unchecked } else { :keep }
  }

  :replace(make_exact(drafts.propose(pattern, wanted, before, after), wanted, after))
}

// Drops any proposal that matches too much or nothing, and then lists by name any topic that's left
// out.
fn make_exact(proposals: [Pattern], wanted: [TopicId], known: Topics) -> List<Pattern> {
  require every id in wanted { id < known.names.size }
  claim every id, name in known.names { any_receives(result, name) == wanted.has(id) }
  claim every pattern in result { has_topic(pattern, known.names) }

  allowed = Set.of(wanted)
  var set = List<Pattern>(), covered = Set<TopicId>()
  for proposal in proposals {
    invariant every id, name in known.names { any_receives(set, name) == covered.has(id) }
    invariant every id, _ in known.names {
      if covered.has(id) { wanted.has(id) }
    }

    matched = known.matching(proposal)
    if not matched.is_empty() and matched.all(id => allowed.has(id)) {
      covered.extend(matched)
      set.push(proposal)
    }
  }

  for at, next in wanted {
    invariant every id, name in known.names {
      any_receives(set, name) == (covered.has(id) or wanted[..at].has(id))
    }

    if not covered.has(next) { set.push(patterns.exactly(known.names[next])) }
  }

  set
}
