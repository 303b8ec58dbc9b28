// What becomes of a subscription after the moves: whether it's left alone or replaced, by what, and
// whether it's flagged. All of that is decided here, starting at `decide`.
import ./followed_sets { misses_nothing }
import ./moves { Move }
import ./names { Name }
import ./patterns { Pattern, receives }
import ./replacements { Flaw, are_topics_of, has_topic, is_replacement }
import ./topics { TopicId, Topics, overlaps }

pub data Decision {
  status: Status,
  // What replaces the subscription, or none if it's left alone. One that must change is always
  // replaced, and one that works never is. An unchecked one may be, by its followed set.
  new_patterns: List<Pattern>? = none,
  flag: Flag? = none,
}

// How a subscription's own pattern does on the known topics after the moves.
pub type Status =
  // It matches some, and the same ones as before.
  | works
  // It matched none and still does, so nothing shows whether it works.
  | unchecked
  // It would gain or lose some.
  | must_change

// Why a subscription is right for the listed topics only.
pub type Flag =
  // Its followed set has had too many patterns.
  | too_many_patterns
  // Its followed set would have replaced it, but isn't good.
  | flawed(Flaw)
  // It has known topics and still works, but doesn't cover this pattern of its followed set.
  | uncovered(Pattern)

pub fn decide(
  pattern: Pattern,
  moves: [Move],
  is_following: Bool,
  before: Topics,
  after: Topics,
) -> Decision {
  require before.names.size == after.names.size
  claim is_decided(result, pattern, moves, is_following, before.names, after.names)

  subscription = Subscription.new(pattern, before, after)
  if is_following {
    subscription.with_following_on(moves)
  } else {
    subscription.with_following_off(moves)
  }
}

// A pattern that's being decided. `wanted` is the known topics that it matched before the moves.
type Subscription {
  pattern: read Pattern,
  before: read Topics,
  after: read Topics,
  wanted: List<TopicId>,
  status: Status,
}
  claim @before.names.size == @after.names.size
  claim are_topics_of(@wanted, @pattern, @before.names)
  claim is_status_of(@status, @pattern, @before.names, @after.names)

fn Subscription.new(pattern: Pattern, before: Topics, after: Topics) -> Subscription {
  require before.names.size == after.names.size

  wanted = before.matching(pattern)
  is_same = wanted.all(id => pattern.matches(after.names[id]))
    and after.matching(pattern).all(id => pattern.matches(before.names[id]))
  status: Status = if not is_same {
    :must_change
  } else if wanted.is_empty() {
    :unchecked
  } else {
    :works
  }

  Subscription { pattern, before, after, wanted, status }
}

// Gives it a draft if it must change, and otherwise leaves it alone. That's what becomes of any
// subscription whose followed set isn't used.
fn Subscription.by_known_topics(self, take flag: Flag? = none) -> Decision {
  claim is_right(result, @pattern, @before.names, @after.names)
  claim is_for_known_topics(result, @after.names) and result.flag == old flag

  if @status is not :must_change { return Decision { status: @status, flag } }
  draft = replacements.draft(@pattern, @wanted, @before, @after)
  Decision { status: @status, new_patterns: draft, flag }
}

// The followed set is only a rival for the draft, and nothing is flagged.
fn Subscription.with_following_off(self, moves: [Move]) -> Decision {
  claim is_right(result, @pattern, @before.names, @after.names)
  claim is_for_known_topics(result, @after.names) and result.flag is none

  // A good set with no overlap gives way only to fewer patterns.
  claim if result.new_patterns is some(chosen)
      and followed_sets.follow(@pattern, moves) is some(set)
      and is_replacement(set, @pattern, @before.names, @after.names)
      and not overlaps(set, @after.names) {
    chosen == set or chosen.size < set.size
  }

  drafted = @by_known_topics()
  draft = drafted.new_patterns else return drafted
  set = followed_sets.follow(@pattern, moves) else return drafted
  Decision { status: @status, new_patterns: @better_of(draft, set) }
}

// `set` is the followed set, which wins unless it's longer, has a flaw or overlaps.
fn Subscription.better_of(self, draft: [Pattern], set: [Pattern]) -> List<Pattern> {
  proved require is_replacement(draft, @pattern, @before.names, @after.names)
  proved require every member in draft { has_topic(member, @after.names) }
  claim is_replacement(result, @pattern, @before.names, @after.names)
  claim every member in result { has_topic(member, @after.names) }
  claim result.size <= draft.size
  claim if is_replacement(set, @pattern, @before.names, @after.names)
      and not overlaps(set, @after.names) {
    result == set or result.size < set.size
  }

  // Checking a set takes a search of the topics, which most drafts don't need.
  if draft.size < set.size or draft == set { return copy draft }
  if replacements.flaw(set, @wanted, @after) is not none { return copy draft }
  if @after.reach(set).overlap_count > 0 { return copy draft }

  // The set wins, but loses any pattern that matches no known topic. It can only have one of those
  // if the draft is longer than it needs to be, as it may be in a large tree.
  set.filter(member => not @after.matching(member).is_empty())
}

fn Subscription.with_following_on(self, moves: [Move]) -> Decision {
  claim is_right(result, @pattern, @before.names, @after.names)
  claim is_flagged_or_complete(result, @pattern, moves)

  set = followed_sets.follow(@pattern, moves) else return @by_known_topics(flag: :too_many_patterns)
  @by_followed_set(set)
}

// These are the four rules under "Following" in README.md.
fn Subscription.by_followed_set(self, set: [Pattern]) -> Decision {
  claim is_right(result, @pattern, @before.names, @after.names)

  spec works = still_works(@pattern, @before.names, @after.names)
  spec is_good = is_replacement(set, @pattern, @before.names, @after.names)
  claim if works and every member in set { @pattern.covers(member) } {
    result.flag is none and result.new_patterns is none
  } else if is_good and not (works and has_topic(@pattern, @before.names)) {
    result.flag is none and result.new_patterns is some(chosen) and chosen == set
  } else {
    result.flag is not none and (result.new_patterns is none) == works
  }

  if @status is :must_change { return @replaced_if_good(set) }
  if set.first_where(member => not @pattern.covers(member)) is some(missed) {
    if @status is :unchecked { return @replaced_if_good(set) }
    return @by_known_topics(flag: :uncovered(missed))
  }

  @by_known_topics()
}

fn Subscription.replaced_if_good(self, set: [Pattern]) -> Decision {
  if replacements.flaw(set, @wanted, @after) is some(flaw) {
    return @by_known_topics(flag: :flawed(flaw))
  }

  Decision { status: @status, new_patterns: copy set }
}

// The rest are the terms that the claims use. No code runs them.

pub spec fn is_decided(
  decision: Decision,
  pattern: Pattern,
  moves: [Move],
  is_following: Bool,
  before: [Name],
  after: [Name],
) -> Bool {
  is_right(decision, pattern, before, after)
    and if is_following {
      is_flagged_or_complete(decision, pattern, moves)
    } else {
      decision.flag is none and is_for_known_topics(decision, after)
    }
}

// A subscription that must change is replaced, one that works is left alone, and any replacement is
// exact.
pub spec fn is_right(decision: Decision, pattern: Pattern, before: [Name], after: [Name]) -> Bool {
  before.size == after.size
    and is_status_of(decision.status, pattern, before, after)
    and match decision.new_patterns {
      none => decision.status is not :must_change
      some(set) => decision.status is not :works and is_replacement(set, pattern, before, after)
    }
}

// Without following, only a subscription that must change is replaced, and each of its replacements
// matches a known topic.
spec fn is_for_known_topics(decision: Decision, after: [Name]) -> Bool {
  set = decision.new_patterns else return true
  decision.status is :must_change and every member in set { has_topic(member, after) }
}

// A subscription that isn't flagged gets every topic that it would have got, listed or not.
spec fn is_flagged_or_complete(decision: Decision, pattern: Pattern, moves: [Move]) -> Bool {
  decision.flag is not none or match decision.new_patterns {
    none => misses_nothing([pattern], pattern, moves)
    some(set) => misses_nothing(set, pattern, moves)
  }
}

spec fn is_status_of(status: Status, pattern: Pattern, before: [Name], after: [Name]) -> Bool {
  match status {
    :works => still_works(pattern, before, after) and has_topic(pattern, before)
    :unchecked => still_works(pattern, before, after) and not has_topic(pattern, before)
    :must_change => not still_works(pattern, before, after)
  }
}

pub spec fn still_works(pattern: Pattern, before: [Name], after: [Name]) -> Bool {
  before.size == after.size and every id in 0..before.size {
    receives(pattern, after[id]) == receives(pattern, before[id])
  }
}
