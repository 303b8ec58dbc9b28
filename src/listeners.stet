// The programs that subscribe to topics, and what a renaming would do to each.
import ./patterns { Pattern, any_receives }
import ./topics { TopicId, Topics }

pub data Listener { name: Text, patterns: List<Pattern> }

// What a listener would start and stop getting, if none of its subscriptions were replaced.
pub data Impact { gained: Set<TopicId>, lost: Set<TopicId> }

// Whether a listener that keeps these patterns would start to get a topic when it's renamed. It
// would lose the topic if it would gain it by the opposite renaming.
pub spec fn gains(set: [Pattern], old_name: [Text], new_name: [Text]) -> Bool {
  any_receives(set, new_name) and not any_receives(set, old_name)
}

pub fn Listener.impact(self, before: Topics, after: Topics) -> Impact {
  require before.names.size == after.names.size
  claim every id: TopicId {
    result.gained.has(id)
      == (id < before.names.size and gains(@patterns, before.names[id], after.names[id]))
  }

  claim every id: TopicId {
    result.lost.has(id)
      == (id < before.names.size and gains(@patterns, after.names[id], before.names[id]))
  }

  (then, now) = (received(@patterns, before), received(@patterns, after))
  Impact { gained: now.difference(then), lost: then.difference(now) }
}

// Returns the topics that any of these patterns matches.
pub fn received(set: [Pattern], known: Topics) -> Set<TopicId> {
  claim every id in result { id < known.names.size }
  claim every id, name in known.names { result.has(id) == any_receives(set, name) }

  var ids = Set<TopicId>()
  for at, pattern in set {
    invariant every id, name in known.names { ids.has(id) == any_receives(set[..at], name) }

    ids.extend(known.matching(pattern))
  }

  ids
}
