// The programs that subscribe to topics, and what a renaming would do to each.
import ./names { Name }
import ./patterns { Pattern }
import ./repairs { any_receives }
import ./topics { TopicId, Topics }

pub data Listener { name: Text, patterns: List<Pattern> }

// What a listener would start and stop getting, if none of its subscriptions were replaced.
pub data Impact { gained: Set<TopicId>, lost: Set<TopicId> }

// Whether a listener that keeps its patterns would start to get a topic when it's renamed. It would
// lose the topic if it would gain it by the opposite renaming.
pub spec fn gains(listener: Listener, old_name: [Text], new_name: [Text]) -> Bool {
  any_receives(listener.patterns, new_name) and not any_receives(listener.patterns, old_name)
}

pub spec fn gain_count(listener: Listener, before: [Name], after: [Name]) -> Int {
  range_list(0, min(before.size, after.size)).count(id => gains(listener, before[id], after[id]))
}

pub fn Listener.impact(self, before: Topics, after: Topics) -> Impact {
  require before.names.size == after.names.size
  claim every id: TopicId {
    result.gained.has(id)
      == (id < before.names.size and gains(self, before.names[id], after.names[id]))
  }

  claim every id: TopicId {
    result.lost.has(id)
      == (id < before.names.size and gains(self, after.names[id], before.names[id]))
  }

  claim result.gained.size == gain_count(self, before.names, after.names)
  claim result.lost.size == gain_count(self, after.names, before.names)

  (then, now) = (received(@patterns, before), received(@patterns, after))
  impact = Impact { gained: now.difference(then), lost: then.difference(now) }
  proof size_is_count(impact.gained, before.names.size)
  proof size_is_count(impact.lost, before.names.size)
  impact
}

fn received(set: [Pattern], known: Topics) -> Set<TopicId> {
  claim every id in result { id < known.names.size }
  claim every id, name in known.names { result.has(id) == any_receives(set, name) }

  var ids = Set<TopicId>()
  for at, pattern in set {
    invariant every id, name in known.names { ids.has(id) == any_receives(set[..at], name) }

    ids.extend(known.matching(pattern))
  }

  ids
}

// A set of ids has one item for each id that it has.
proof fn size_is_count(set: Set<TopicId>, end: Size) {
  require every id in set { id < end }
  claim set.size == range_list(0, end).count(id => set.has(id))

  ids = range_list(0, end).filter(id => set.has(id))
  prove every id in set { range_list(0, end)[id] == id and ids.has(id) }
  pigeonhole(set.keys(), id => Int(id), ids)
  pigeonhole(ids, id => id, set.keys().map(id => Int(id)))
}
