// The programs that subscribe to topics, and what a renaming would do to each.
import ./patterns { Pattern }
import ./repairs { any_receives }
import ./topics { TopicId, Topics }

pub data Listener { name: Text, patterns: List<Pattern> }

// What a listener would start and stop getting, if none of its subscriptions were replaced.
pub data Impact { gained: Set<TopicId>, lost: Set<TopicId> }

pub fn Listener.impact(self, before: Topics, after: Topics) -> Impact {
  require before.names.size == after.names.size
  claim every id in 0..before.names.size {
    result.gained.has(id)
      == (any_receives(@patterns, after.names[id])
        and not any_receives(@patterns, before.names[id]))
  }

  claim every id in 0..before.names.size {
    result.lost.has(id)
      == (any_receives(@patterns, before.names[id])
        and not any_receives(@patterns, after.names[id]))
  }

  (then, now) = (received(@patterns, before), received(@patterns, after))
  Impact { gained: now.difference(then), lost: then.difference(now) }
}

fn received(set: [Pattern], known: Topics) -> Set<TopicId> {
  claim every id, name in known.names { result.has(id) == any_receives(set, name) }

  var ids = Set<TopicId>()
  for at, pattern in set {
    invariant every id, name in known.names { ids.has(id) == any_receives(set[..at], name) }

    ids.extend(known.matching(pattern))
  }

  ids
}
