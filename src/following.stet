// Decides when a subscription gets its followed set, which suits the topics that aren't listed too.
import ./followed_sets { misses_nothing }
import ./moves { Move }
import ./patterns { Pattern, any_receives, is_listable }
import ./repairs { Repair, has_topic, is_for_known_topics, is_replacement, is_right, still_works }

import ./topics { TopicId, Topics, overlaps }

// Why a subscription is right for the listed topics only.
pub type Flag =
  | too_many_patterns
  // Its followed set has this pattern, which the input files couldn't list.
  | unlistable(Pattern)
  // Its followed set would gain or lose a known topic.
  | inexact
  // It has known topics and still works, but doesn't cover this pattern of its followed set.
  | uncovered(Pattern)

pub data Decision { repair: Repair, flag: Flag? = none }

// A subscription that isn't flagged gets every topic that it would have got, listed or not.
pub spec fn is_flagged_or_complete(decision: Decision, pattern: Pattern, moves: [Move]) -> Bool {
  decision.flag is not none or match decision.repair {
    :keep | :unchecked => misses_nothing([pattern], pattern, moves)
    :replace(set) | :follow(set) => misses_nothing(set, pattern, moves)
  }
}

pub fn decide(pattern: Pattern, moves: [Move], before: Topics, after: Topics) -> Decision {
  require before.names.size == after.names.size
  claim is_right(result.repair, pattern, before.names, after.names)
  claim is_flagged_or_complete(result, pattern, moves)

  set = followed_sets.follow(pattern, moves) else return Decision {
    repair: repairs.repair(pattern, before, after),
    flag: :too_many_patterns,
  }

  decide_by_set(pattern, set, before, after)
}

// `set` is the pattern's followed set.
fn decide_by_set(pattern: Pattern, set: [Pattern], before: Topics, after: Topics) -> Decision {
  require before.names.size == after.names.size
  claim is_right(result.repair, pattern, before.names, after.names)

  spec works = still_works(pattern, before.names, after.names)
  spec is_good = is_replacement(set, pattern, before.names, after.names)
  claim if works and every member in set { pattern.covers(member) } {
    result.flag is none and result.repair is :keep | :unchecked
  } else if is_good and not (works and has_topic(pattern, before.names)) {
    result.flag is none and result.repair is :replace(chosen) | :follow(chosen) and chosen == set
  } else {
    result.flag is not none and result.repair is not :follow(_)
  }

  wanted = before.matching(pattern)
  if not repairs.survives(pattern, wanted, before, after) {
    flag = flaw(set, wanted, after) else return Decision { repair: :replace(copy set) }
    return Decision { repair: :replace(repairs.draft(pattern, wanted, before, after)), flag }
  }

  left_alone = if wanted.is_empty() { Repair.unchecked } else { Repair.keep }
  missed = set.first_where(member => not pattern.covers(member))
    else return Decision { repair: left_alone }
  if not wanted.is_empty() {
    return Decision { repair: left_alone, flag: :uncovered(missed) }
  }

  flag = flaw(set, wanted, after) else return Decision { repair: :follow(copy set) }
  Decision { repair: left_alone, flag }
}

// With following off, a followed set is only a rival for the draft.
pub fn repair_for_known_topics(
  pattern: Pattern,
  moves: [Move],
  before: Topics,
  after: Topics,
) -> Repair {
  require before.names.size == after.names.size
  claim is_right(result, pattern, before.names, after.names)
  claim is_for_known_topics(result, after.names)

  // A good set with no overlap gives way only to fewer patterns.
  claim if result is :replace(chosen)
      and followed_sets.follow(pattern, moves) is some(set)
      and is_replacement(set, pattern, before.names, after.names)
      and not overlaps(set, after.names) {
    chosen == set or chosen.size < set.size
  }

  repair = repairs.repair(pattern, before, after)
  :replace(draft) = repair else return repair
  set = followed_sets.follow(pattern, moves) else return repair
  :replace(better_of(draft, set, pattern, before, after))
}

// `set` is the pattern's followed set.
fn better_of(
  draft: [Pattern],
  set: [Pattern],
  pattern: Pattern,
  before: Topics,
  after: Topics,
) -> List<Pattern> {
  require before.names.size == after.names.size
  proved require is_replacement(draft, pattern, before.names, after.names)
  proved require every member in draft { has_topic(member, after.names) }
  claim is_replacement(result, pattern, before.names, after.names)
  claim every member in result { has_topic(member, after.names) }
  claim result.size <= draft.size
  claim if is_replacement(set, pattern, before.names, after.names)
      and not overlaps(set, after.names) {
    result == set or result.size < set.size
  }

  // Checking a set takes a search of the topics, which most drafts don't need.
  if draft.size < set.size or draft == set { return copy draft }
  wanted = before.matching(pattern)
  if flaw(set, wanted, after) is not none or after.reach(set).overlap_count > 0 {
    return copy draft
  }

  // In a large tree a draft may be longer than it needs to be, and then so may the set.
  set.filter(member => not after.matching(member).is_empty())
}

// Returns none if the set is good.
fn flaw(set: [Pattern], wanted: [TopicId], known: Topics) -> Flag? {
  require every id in wanted { id < known.names.size }
  claim (result is none)
    == ((every member in set { is_listable(member) })
      and every id, name in known.names { any_receives(set, name) == wanted.has(id) })

  if set.first_where(member => not member.can_be_listed()) is some(member) {
    return :unlistable(member)
  }

  allowed = Set.of(wanted)
  is_exact = set.all(member => known.stays_within(member, allowed))
    and wanted.all(id => set.any(member => member.matches(known.names[id])))
  if is_exact { none } else { :inexact }
}
