// What the screen says about the listeners.
import ./patterns { Pattern }
import ./plans { Plan }
import ./topics { TopicId }

pub type Line =
  | kept(Pattern, topic_count: Size)
  | replaced(Pattern, topic_count: Size)
  | replacement(Pattern, topic_count: Size)
  | no_replacement
  // How many topics match more than one of a subscription's replacements.
  | overlap(topic_count: Size)
  | lost(TopicId)
  | gained(TopicId)

// Returns the listeners' positions in the plan, by name, with those that need rewriting first.
pub fn ranked(plan: Plan) -> List<Size> {
  List.filled_by(plan.outcomes.size, at => Size(at)).sorted_by(at => {
    (plan.outcomes[at].rewrite_count() == 0, plan.original.listeners[at].name[..])
  })
}

// Returns a listener's subscriptions, and then the topics that are at stake.
pub fn details(plan: Plan, position: Size) -> List<Line> {
  listener = plan.original.listeners[position]
  var lines = List<Line>()
  for at, pattern in listener.patterns {
    topic_count = plan.original.topics.matching(pattern).size
    match plan.outcomes[position].repairs[at] {
      :keep => lines.push(:kept(pattern, topic_count))
      :replace(set) => {
        lines.push(:replaced(pattern, topic_count))
        lines.append(replacement_lines(plan, set))
      }
    }
  }

  impact = listener.impact(plan.original.topics, plan.topics)
  lines.append(by_old_name(plan, impact.lost).map(id => Line.lost(id)))
  lines.append(by_old_name(plan, impact.gained).map(id => Line.gained(id)))
  lines
}

fn replacement_lines(plan: Plan, set: [Pattern]) -> List<Line> {
  if set.is_empty() { return [:no_replacement] }
  var lines = List<Line>(), copies = Map<TopicId, Int>()
  for pattern in set {
    matched = plan.topics.matching(pattern)
    for id in matched { copies.increment(id) }
    lines.push(:replacement(pattern, matched.size))
  }

  doubled = copies.count((_, count) => count > 1)
  if doubled > 0 { lines.push(:overlap(doubled)) }
  lines
}

fn by_old_name(plan: Plan, ids: Set<TopicId>) -> List<TopicId> {
  ids.keys().sorted_by(id => plan.original.topics.names[id][..])
}
