// The moves that have been made, and all that follows from them. Subscriptions are always judged
// against the names that were loaded, so a later move can mend what an earlier one broke.
import ./decisions { Decision, is_decided, is_right, still_works }
import ./listeners { Counter, Listener, gain_count }
import ./moves { Move, Refusal, are_allowed, is_allowed, names_after, replayed }
import ./names { Name }
import ./patterns { Pattern, any_receives }
import ./replacements { has_topic }
import ./topics { Topics }

// What the input files hold.
pub data Inventory { topics: Topics, listeners: List<Listener> }

// All that the user has chosen. The rest of a plan is worked out from this and the inventory.
pub data Choices { moves: List<Move>, is_following: Bool = false }

// `decisions` has one item for each of the listener's patterns.
pub data Outcome { decisions: List<Decision>, gained_count: Size, lost_count: Size }

// What a plan means for a listener, with what most needs attention first.
pub type Verdict = to_rewrite | unchecked | unchanged

pub type Plan {
  pub readonly original: Frozen<Inventory>,
  pub readonly moves: List<Move>,
  pub readonly is_following: Bool,
  pub readonly topics: Topics,
  // One for each of the original's listeners.
  pub readonly outcomes: List<Outcome>,
}
  // The names are those that the moves lead to, so saving the moves is enough to get them back.
  claim @topics.names == replayed(@moves, @original.topics.names)
  claim are_allowed(@moves, @original.topics.names)

  // No topic is lost, and every listener has the right counts and decisions.
  claim @topics.names.size == @original.topics.names.size
  claim @outcomes.size == @original.listeners.size
  claim every at, listener in @original.listeners {
    is_outcome(
      @outcomes[at],
      listener,
      @moves,
      @is_following,
      @original.topics.names,
      @topics.names,
    )
  }

pub spec fn is_outcome(
  outcome: Outcome,
  listener: Listener,
  moves: [Move],
  is_following: Bool,
  before: [Name],
  after: [Name],
) -> Bool {
  outcome.gained_count == gain_count(listener.patterns, before, after)
    and outcome.lost_count == gain_count(listener.patterns, after, before)
    and outcome.decisions.size == listener.patterns.size
    and every at, pattern in listener.patterns {
      is_decided(outcome.decisions[at], pattern, moves, is_following, before, after)
    }
}

pub fn Plan.new(original: Frozen<Inventory>, moves: [Move], is_following: Bool) -> Plan
    fails Refusal {
  claim succeeds == are_allowed(moves, original.topics.names)
  claim if succeeds {
    result.moves == moves
      and result.is_following == is_following
      and identical(result.original, original)
  }

  var current = original.topics
  for at, move in moves {
    // The moves so far were allowed, and led to these names.
    invariant are_allowed(moves[..at], original.topics.names)
      and current.names == replayed(moves[..at], original.topics.names)

    current = move.apply(current)
  }

  assess(original, moves, is_following, current)
}

pub fn Plan.with_move(self, move: Move) -> Plan fails Refusal {
  claim succeeds == is_allowed(move, @topics.names)
  claim if succeeds {
    result.moves == @moves + [move]
      and result.is_following == @is_following
      and identical(result.original, @original)
  }

  claim if succeeds { result.topics.names == names_after(move, @topics.names) }

  assess(@original, @moves + [move], @is_following, move.apply(@topics))
}

pub fn Plan.with_following(self, is_following: Bool) -> Plan {
  claim result.moves == @moves
    and result.is_following == is_following
    and identical(result.original, @original)

  assess(@original, @moves, is_following, @topics)
}

pub fn Plan.choices(self) -> Choices { Choices { moves: @moves, is_following: @is_following } }

fn assess(
  original: Frozen<Inventory>,
  take moves: List<Move>,
  is_following: Bool,
  take current: Topics,
) -> Plan {
  require current.names.size == original.topics.names.size
  proved require current.names == replayed(moves, original.topics.names)
  proved require are_allowed(moves, original.topics.names)
  claim result.moves == moves
    and result.is_following == is_following
    and identical(result.original, original)

  decided = decide_each_once(original.listeners, moves, is_following, original.topics, current)
  var counter = Counter.new(original.topics, current)
  var outcomes = List<Outcome>()
  for listener in original.listeners { outcomes.push(outcome_for(listener, decided, edit counter)) }
  Plan { original, moves, is_following, topics: current, outcomes }
}

// A whole fleet of listeners may have the same pattern.
fn decide_each_once(
  listeners: [Listener],
  moves: [Move],
  is_following: Bool,
  before: Topics,
  after: Topics,
) -> Map<Pattern, Decision> {
  require before.names.size == after.names.size
  claim every pattern, decision in result {
    is_decided(decision, pattern, moves, is_following, before.names, after.names)
  }

  var decided = Map<Pattern, Decision>()
  for pattern in listeners.flat_map(listener => listener.patterns) {
    if decided.has(pattern) { continue }
    decided[pattern] = decisions.decide(pattern, moves, is_following, before, after)
  }

  decided
}

fn outcome_for(
  listener: Listener,
  decided: Map<Pattern, Decision>,
  edit counter: Counter,
) -> Outcome {
  proved require every pattern, decision in decided {
    is_right(decision, pattern, counter.before.names, counter.after.names)
  }

  claim result.gained_count
    == gain_count(listener.patterns, counter.before.names, counter.after.names)
  claim result.lost_count
    == gain_count(listener.patterns, counter.after.names, counter.before.names)
  claim result.decisions.size == listener.patterns.size
  claim every at, pattern in listener.patterns { decided.get(pattern) == result.decisions[at] }

  decisions = listener.patterns.map(pattern => copy decided[pattern])
  prove every at, pattern in listener.patterns {
    is_right(decisions[at], pattern, counter.before.names, counter.after.names)
  }

  if decisions.all(decision => decision.status is not :must_change) {
    prove every pattern in listener.patterns {
      still_works(pattern, counter.before.names, counter.after.names)
    }

    return Outcome { decisions, gained_count: 0, lost_count: 0 }
  }

  counts = counter.count(listener)
  Outcome { decisions, gained_count: counts.gained, lost_count: counts.lost }
}

pub fn Plan.verdict(self, position: Size) -> Verdict {
  require position < @outcomes.size
  spec subscribed = @original.listeners[position].patterns
  spec before = @original.topics.names
  spec is_followed = @is_following and any decision in @outcomes[position].decisions {
    decision.status is :unchecked and decision.new_patterns is not none
  }

  claim (result is :to_rewrite)
    == (is_followed
      or any pattern in subscribed { not still_works(pattern, before, @topics.names) })

  // Each of its subscriptions matches some known topic, and the same ones as before.
  claim (result is :unchanged) == every pattern in subscribed {
    has_topic(pattern, before) and still_works(pattern, before, @topics.names)
  }

  decisions = @outcomes[position].decisions
  if decisions.any(decision => decision.new_patterns is not none) { return :to_rewrite }
  if decisions.any(decision => decision.status is :unchecked) { :unchecked } else { :unchanged }
}

spec fn leads_to(pattern: Pattern, decision: Decision, next: Pattern) -> Bool {
  if decision.new_patterns is some(set) { set.has(next) } else { next == pattern }
}

// Returns the patterns that a listener will have. Two of its subscriptions may give the same one.
pub fn Plan.patterns_after(self, position: Size) -> List<Pattern> {
  require position < @outcomes.size
  spec subscribed = @original.listeners[position].patterns
  claim every next: Pattern {
    result.has(next) == any at, pattern in subscribed {
      leads_to(pattern, @outcomes[position].decisions[at], next)
    }
  }

  // The listener gains no known topic, and loses none.
  claim every id, name in @topics.names {
    any_receives(result, name) == any_receives(subscribed, @original.topics.names[id])
  }

  var after = List<Pattern>()
  for at, pattern in @original.listeners[position].patterns {
    invariant every id, name in @topics.names {
      any_receives(after, name) == any_receives(subscribed[..at], @original.topics.names[id])
    }

    prove is_right(
      @outcomes[position].decisions[at],
      pattern,
      @original.topics.names,
      @topics.names,
    )
    match @outcomes[position].decisions[at].new_patterns {
      none => after.push(pattern)
      some(set) => after.extend(set)
    }
  }

  after
}

pub fn Outcome.flagged_count(self) -> Size {
  @decisions.count(decision => decision.flag is not none)
}

pub fn Plan.is_renamed(self, id: topics.TopicId) -> Bool {
  @topics.names[id] != @original.topics.names[id]
}

// Returns the topics whose names have changed, in order of their old names.
pub fn Plan.renamed(self) -> List<topics.TopicId> {
  claim every id: topics.TopicId {
    result.has(id) == (id < @topics.names.size and @topics.names[id] != @original.topics.names[id])
  }

  claim result.all_distinct(id => id)

  ids = List.filled_by(@topics.names.size, id => Size(id))
  ids.filter(id => @is_renamed(id)).sorted_by(id => @original.topics.names[id][..])
}
