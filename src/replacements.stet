// Sets of patterns that could replace a subscription. The drafts and followed_sets modules propose
// them, but whether they're exact is settled here. `wanted` is always the subscription's topics.
import ./drafts
import ./names { Name }
import ./patterns { Pattern, any_receives, is_listable, receives }
import ./topics { TopicId, Topics }

pub spec fn has_topic(pattern: Pattern, known: [Name]) -> Bool {
  any name in known { receives(pattern, name) }
}

pub spec fn are_topics_of(ids: [TopicId], pattern: Pattern, known: [Name]) -> Bool {
  (every id in ids { id < known.size })
    and every id, name in known { ids.has(id) == receives(pattern, name) }
}

// The set matches the known topics that the pattern did, under their new names, and no others, and
// the input files could list it.
pub spec fn is_replacement(
  set: [Pattern],
  pattern: Pattern,
  before: [Name],
  after: [Name],
) -> Bool {
  before.size == after.size
    and (every new_pattern in set { is_listable(new_pattern) })
    and every id in 0..before.size {
      any_receives(set, after[id]) == receives(pattern, before[id])
    }
}

// Why a set can't replace a subscription.
pub type Flaw =
  // It has this pattern, which the input files couldn't list.
  | unlistable(Pattern)
  // It would gain or lose a known topic.
  | inexact

// Returns none if the set is good.
pub fn flaw(set: [Pattern], wanted: [TopicId], known: Topics) -> Flaw? {
  require every id in wanted { id < known.names.size }
  claim (result is none)
    == ((every member in set { is_listable(member) })
      and every id, name in known.names { any_receives(set, name) == wanted.has(id) })

  if set.first_where(member => not member.can_be_listed()) is some(member) {
    return :unlistable(member)
  }

  allowed = Set.of(wanted)
  is_exact = set.all(member => known.stays_within(member, allowed))
    and wanted.all(id => set.any(member => member.matches(known.names[id])))
  if is_exact { none } else { :inexact }
}

// Returns a short set that suits the known topics, whatever it does for others.
pub fn draft(pattern: Pattern, wanted: [TopicId], before: Topics, after: Topics) -> List<Pattern> {
  require before.names.size == after.names.size
  proved require are_topics_of(wanted, pattern, before.names)
  claim is_replacement(result, pattern, before.names, after.names)
  claim every new_pattern in result { has_topic(new_pattern, after.names) }

  set = make_exact(drafts.propose(pattern, wanted, before, after), wanted, after)
  prove every new_pattern in set {
    every name in after.names {
      if receives(new_pattern, name) { is_listable(new_pattern) }
    }
  } by {
    patterns.matching_is_listable(new_pattern, name)
  }

  set
}

// Drops any proposal that matches too much or nothing, and then lists by name any topic that's left
// out.
fn make_exact(proposals: [Pattern], wanted: [TopicId], known: Topics) -> List<Pattern> {
  require every id in wanted { id < known.names.size }
  claim every id, name in known.names { any_receives(result, name) == wanted.has(id) }
  claim every pattern in result { has_topic(pattern, known.names) }

  allowed = Set.of(wanted)
  var set = List<Pattern>(), covered = Set<TopicId>()
  for proposal in proposals {
    invariant every id, name in known.names { any_receives(set, name) == covered.has(id) }
    invariant every id, _ in known.names {
      if covered.has(id) { wanted.has(id) }
    }

    matched = known.matching(proposal)
    if not matched.is_empty() and matched.all(id => allowed.has(id)) {
      covered.extend(matched)
      set.push(proposal)
    }
  }

  for at, next in wanted {
    invariant every id, name in known.names {
      any_receives(set, name) == (covered.has(id) or wanted[..at].has(id))
    }

    if not covered.has(next) { set.push(patterns.exactly(known.names[next])) }
  }

  set
}
