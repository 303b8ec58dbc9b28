// The moves that have been made, and all that follows from them. Subscriptions are always judged
// against the names that were loaded, so a later move can mend what an earlier one broke.
import ./counting { Counter, gain_count }
import ./listeners { Listener }
import ./moves { Move, Refusal, are_allowed, is_allowed, names_after, replayed }
import ./names { Name }
import ./patterns { Pattern }
import ./repairs { Repair, has_topic, is_right, still_works }
import ./topics { Topics }

// What the input files hold.
pub data Inventory { topics: Topics, listeners: List<Listener> }

// `repairs` has one item for each of the listener's patterns.
pub data Outcome { repairs: List<Repair>, gained_count: Size, lost_count: Size }

// What a plan means for a listener, with what most needs attention first.
pub type Verdict = to_rewrite | unchecked | unchanged

pub type Plan {
  pub readonly original: Frozen<Inventory>,
  pub readonly moves: List<Move>,
  pub readonly topics: Topics,
  // One for each of the original's listeners.
  pub readonly outcomes: List<Outcome>,
}
  // The names are those that the moves lead to, so saving the moves is enough to get them back.
  claim @topics.names == replayed(@moves, @original.topics.names)
  claim are_allowed(@moves, @original.topics.names)

  // No topic is lost, and every listener has the right counts and repairs.
  claim @topics.names.size == @original.topics.names.size
  claim @outcomes.size == @original.listeners.size
  claim every at, listener in @original.listeners {
    is_outcome(@outcomes[at], listener, @original.topics.names, @topics.names)
  }

pub spec fn is_outcome(
  outcome: Outcome,
  listener: Listener,
  before: [Name],
  after: [Name],
) -> Bool {
  outcome.gained_count == gain_count(listener.patterns, before, after)
    and outcome.lost_count == gain_count(listener.patterns, after, before)
    and outcome.repairs.size == listener.patterns.size
    and every at, pattern in listener.patterns {
      is_right(outcome.repairs[at], pattern, before, after)
    }
}

pub fn Plan.new(original: Frozen<Inventory>, moves: [Move]) -> Plan fails Refusal {
  claim succeeds == are_allowed(moves, original.topics.names)
  claim if succeeds {
    result.moves == moves and identical(result.original, original)
  }

  var current = original.topics
  for at, move in moves {
    // The moves so far were allowed, and led to these names.
    invariant are_allowed(moves[..at], original.topics.names)
      and current.names == replayed(moves[..at], original.topics.names)

    current = move.apply(current)
  }

  assess(original, moves, current)
}

pub fn Plan.with_move(self, move: Move) -> Plan fails Refusal {
  claim succeeds == is_allowed(move, @topics.names)
  claim if succeeds {
    result.moves == @moves + [move] and identical(result.original, @original)
  }

  claim if succeeds { result.topics.names == names_after(move, @topics.names) }

  assess(@original, @moves + [move], move.apply(@topics))
}

fn assess(original: Frozen<Inventory>, take moves: List<Move>, take current: Topics) -> Plan {
  require current.names.size == original.topics.names.size
  proved require current.names == replayed(moves, original.topics.names)
  proved require are_allowed(moves, original.topics.names)
  claim result.moves == moves and identical(result.original, original)

  drafted = repair_each_once(original.listeners, original.topics, current)
  var counter = Counter.new(original.listeners, original.topics, current)
  var outcomes = List<Outcome>()
  for listener in original.listeners { outcomes.push(outcome_for(listener, drafted, edit counter)) }
  Plan { original, moves, topics: current, outcomes }
}

spec fn are_right(drafted: Map<Pattern, Repair>, before: [Name], after: [Name]) -> Bool {
  every pattern, fix in drafted { is_right(fix, pattern, before, after) }
}

// A whole fleet of listeners may have the same pattern.
fn repair_each_once(listeners: [Listener], before: Topics, after: Topics) -> Map<Pattern, Repair> {
  require before.names.size == after.names.size
  claim are_right(result, before.names, after.names)

  var drafted = Map<Pattern, Repair>()
  for pattern in listeners.flat_map(listener => listener.patterns) {
    if not drafted.has(pattern) { drafted[pattern] = repairs.repair(pattern, before, after) }
  }

  drafted
}

fn outcome_for(
  listener: Listener,
  drafted: Map<Pattern, Repair>,
  edit counter: Counter,
) -> Outcome {
  proved require are_right(drafted, counter.before.names, counter.after.names)
  claim is_outcome(result, listener, counter.before.names, counter.after.names)

  fixes = listener.patterns.map(pattern => copy drafted[pattern])
  prove every at, pattern in listener.patterns {
    is_right(fixes[at], pattern, counter.before.names, counter.after.names)
  }

  if fixes.all(fix => fix is not :replace(_)) {
    prove every pattern in listener.patterns {
      still_works(pattern, counter.before.names, counter.after.names)
    }

    return Outcome { repairs: fixes, gained_count: 0, lost_count: 0 }
  }

  counts = counter.count(listener)
  Outcome { repairs: fixes, gained_count: counts.gained, lost_count: counts.lost }
}

pub fn Plan.verdict(self, position: Size) -> Verdict {
  require position < @outcomes.size
  spec subscribed = @original.listeners[position].patterns
  spec before = @original.topics.names
  claim (result is :to_rewrite)
    == any pattern in subscribed { not still_works(pattern, before, @topics.names) }

  // Each of its subscriptions matches some known topic, and the same ones as before.
  claim (result is :unchanged) == every pattern in subscribed {
    has_topic(pattern, before) and still_works(pattern, before, @topics.names)
  }

  fixes = @outcomes[position].repairs
  if fixes.any(fix => fix is :replace(_)) { return :to_rewrite }
  if fixes.any(fix => fix is :unchecked) { :unchecked } else { :unchanged }
}

pub fn Plan.is_renamed(self, id: topics.TopicId) -> Bool {
  @topics.names[id] != @original.topics.names[id]
}

// Returns the topics whose names have changed, in order of their old names.
pub fn Plan.renamed(self) -> List<topics.TopicId> {
  claim every id: topics.TopicId {
    result.has(id) == (id < @topics.names.size and @topics.names[id] != @original.topics.names[id])
  }

  claim result.all_distinct(id => id)

  ids = List.filled_by(@topics.names.size, id => Size(id))
  ids.filter(id => @is_renamed(id)).sorted_by(id => @original.topics.names[id][..])
}
