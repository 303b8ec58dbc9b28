// Counts the topics that each listener would gain and lose. A fleet of listeners may share patterns
// that match much of the tree. Those are counted once, and each listener's count is then corrected
// for the few topics that its other patterns match.
import ./listeners { Listener, gains, received }
import ./names { Name }
import ./patterns { Pattern }
import ./repairs { any_receives }
import ./topics { TopicId, Topics }

pub data Counts { gained: Size, lost: Size }

pub spec fn gain_count(set: [Pattern], before: [Name], after: [Name]) -> Int {
  range_list(0, min(before.size, after.size)).count(id => gains(set, before[id], after[id]))
}

pub spec fn are_counts(counts: Counts, set: [Pattern], before: [Name], after: [Name]) -> Bool {
  counts.gained == gain_count(set, before, after) and counts.lost == gain_count(set, after, before)
}

// A pattern is broad if it matches more than one topic in this many. That only affects the speed.
const broad_share = 100

pub type Counter {
  pub readonly before: read Topics,
  pub readonly after: read Topics,
  common: Set<Pattern>,
  // The counts for each list of common patterns that a listener has had so far.
  counted: Map<List<Pattern>, Counts> = Map(),
}
  claim @before.names.size == @after.names.size
  claim every set, counts in @counted { are_counts(counts, set, @before.names, @after.names) }

pub fn Counter.new(fleet: [Listener], before: Topics, after: Topics) -> Counter {
  require before.names.size == after.names.size

  Counter { before, after, common: broad_and_shared(fleet, before, after) }
}

pub fn Counter.count(edit self, listener: Listener) -> Counts {
  claim are_counts(result, listener.patterns, @before.names, @after.names)

  broad = listener.patterns.filter(pattern => @common.has(pattern))
  others = listener.patterns.filter(pattern => not @common.has(pattern))
  if not @counted.has(broad) {
    @counted[broad] = with_more([], Counts { gained: 0, lost: 0 }, broad, @before, @after)
  }

  proof same_count(listener.patterns, broad + others, @before.names, @after.names)
  proof same_count(listener.patterns, broad + others, @after.names, @before.names)
  with_more(broad, @counted[broad], others, @before, @after)
}

fn broad_and_shared(fleet: [Listener], before: Topics, after: Topics) -> Set<Pattern> {
  var subscribers = Map<Pattern, Int>()
  for listener in fleet {
    for pattern in listener.patterns { subscribers.increment(pattern) }
  }

  subscribers.retain((pattern, count) => {
    count > 1
      and max(before.matching(pattern).size, after.matching(pattern).size)
        > before.names.size / broad_share
  })

  Set.of(subscribers.keys())
}

// Given the counts for `set`, returns those for `set` and `more` together.
fn with_more(
  set: [Pattern],
  counts: Counts,
  more: [Pattern],
  before: Topics,
  after: Topics,
) -> Counts {
  require before.names.size == after.names.size
  proved require are_counts(counts, set, before.names, after.names)
  claim are_counts(result, set + more, before.names, after.names)

  (then, now) = (received(more, before), received(more, after))
  Counts {
    gained: gained_with_more(set, counts.gained, more, then, now, before.names, after.names),
    lost: gained_with_more(set, counts.lost, more, now, then, after.names, before.names),
  }
}

spec fn is_received(ids: Set<TopicId>, set: [Pattern], known: [Name]) -> Bool {
  (every id in ids { id < known.size })
    and every id, name in known { ids.has(id) == any_receives(set, name) }
}

// `then` and `now` are the topics that `more` matches, before and after. No others need a look.
fn gained_with_more(
  set: [Pattern],
  count: Size,
  more: [Pattern],
  then: Set<TopicId>,
  now: Set<TopicId>,
  before: [Name],
  after: [Name],
) -> Size {
  proved require before.size == after.size and count == gain_count(set, before, after)
  proved require is_received(then, more, before) and is_received(now, more, after)
  claim result == gain_count(set + more, before, after)

  already_had =
    then.keys().filter(id => any_matches(set, after[id]) and not any_matches(set, before[id]))
  newly_gained = now.keys().filter(id => {
    not then.has(id) and not any_matches(set, before[id]) and not any_matches(set, after[id])
  })

  prove every id in 0..before.size {
    already_had.has(id) == (any_receives(more, before[id]) and gains(set, before[id], after[id]))
  }

  prove every id in 0..before.size {
    newly_gained.has(id)
      == (gains(more, before[id], after[id])
        and not any_receives(set, before[id])
        and not any_receives(set, after[id]))
  }

  prove every id in 0..before.size {
    any_receives(set + more, before[id])
      == (any_receives(set, before[id]) or any_receives(more, before[id]))
  } by {
    either_receives(set, more, before[id])
  }

  prove every id in 0..before.size {
    any_receives(set + more, after[id])
      == (any_receives(set, after[id]) or any_receives(more, after[id]))
  } by {
    either_receives(set, more, after[id])
  }

  proof size_is_count(already_had, before.size)
  proof size_is_count(newly_gained, before.size)
  proof counts_balance(set, set + more, already_had, newly_gained, before, after, before.size)
  count - already_had.size + newly_gained.size
}

fn any_matches(set: [Pattern], name: [Text]) -> Bool {
  claim result == any_receives(set, name)

  set.any(pattern => pattern.matches(name))
}

proof fn either_receives(a: [Pattern], b: [Pattern], name: [Text]) {
  claim any_receives(a + b, name) == (any_receives(a, name) or any_receives(b, name))
}

// The order of a listener's patterns makes no difference.
proof fn same_count(a: [Pattern], b: [Pattern], before: [Name], after: [Name]) {
  require before.size == after.size
  require (every pattern in a { b.has(pattern) }) and every pattern in b { a.has(pattern) }
  claim gain_count(a, before, after) == gain_count(b, before, after)

  count_same(
    range_list(0, before.size),
    id => gains(a, before[id], after[id]),
    id => gains(b, before[id], after[id]),
  )
}

// If `dropped` and `added` make up the difference for each topic, they do so for the counts.
proof fn counts_balance(
  set: [Pattern],
  larger: [Pattern],
  dropped: [TopicId],
  added: [TopicId],
  before: [Name],
  after: [Name],
  end: Size,
) {
  require end <= before.size and end <= after.size
  require every id in 0..end {
    Int(gains(larger, before[id], after[id])) + Int(dropped.has(id))
      == Int(gains(set, before[id], after[id])) + Int(added.has(id))
  }

  spec ids = range_list(0, end)
  claim ids.count(id => gains(larger, before[id], after[id])) + ids.count(id => dropped.has(id))
    == ids.count(id => gains(set, before[id], after[id])) + ids.count(id => added.has(id))

  if end > 0 {
    counts_balance(set, larger, dropped, added, before, after, end - 1)
  }
}

// A list of distinct ids has one item for each id that it has.
proof fn size_is_count(list: [TopicId], end: Size) {
  require list.all_distinct(id => id), every id in list { id < end }
  claim list.size == range_list(0, end).count(id => list.has(id))

  ids = range_list(0, end).filter(id => list.has(id))
  prove every id in list { range_list(0, end)[id] == id and ids.has(id) }
  pigeonhole(list, id => Int(id), ids)
  pigeonhole(ids, id => id, list.map(id => Int(id)))
}
