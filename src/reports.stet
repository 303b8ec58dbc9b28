// What the screen says about the listeners.
import ./decisions { Flag }
import ./listeners { gains }
import ./patterns { Pattern }
import ./plans { Plan }
import ./topics { TopicId }

pub type Line =
  | kept(Pattern, topic_count: Size)
  | replaced(Pattern, topic_count: Size)
  | replacement(Pattern, topic_count: Size)
  | no_replacement
  // This comes straight after its subscription.
  | flagged(Flag)
  // How many topics match more than one of a subscription's replacements.
  | overlap(topic_count: Size)
  | lost(TopicId)
  | gained(TopicId)

// Whether these are the positions of all the plan's listeners, each once.
pub spec fn lists_everyone(positions: [Size], plan: Plan) -> Bool {
  count = plan.original.listeners.size
  positions.size == count
    and (every position in 0..count { positions.has(position) })
    and every position in positions { position < count }
}

// Returns the listeners' positions in the plan, by verdict, with the flagged first, and then by
// name.
pub fn ranked(plan: Plan) -> List<Size> {
  claim lists_everyone(result, plan)

  List.filled_by(plan.outcomes.size, at => Size(at)).sorted_by(at => {
    (
      Int(plan.verdict(at)),
      plan.outcomes[at].flagged_count() == 0,
      plan.original.listeners[at].name[..],
    )
  })
}

// Whether these lines name just the topics that a listener would gain, and those that it would
// lose.
pub spec fn name_the_stakes(lines: [Line], plan: Plan, position: Size) -> Bool {
  (before, after) = (plan.original.topics.names, plan.topics.names)
  listener = plan.original.listeners.get(position) else return false
  every id: TopicId {
    lines.has(:gained(id)) == (id < before.size and gains(listener.patterns, before[id], after[id]))
      and lines.has(:lost(id))
        == (id < before.size and gains(listener.patterns, after[id], before[id]))
  }
}

// Returns a listener's subscriptions, and then the topics that are at stake.
pub fn details(plan: Plan, position: Size) -> List<Line> {
  claim name_the_stakes(result, plan, position)

  impact = plan.original.listeners[position].impact(plan.original.topics, plan.topics)
  subscription_lines(plan, position)
    + by_old_name(plan, impact.lost).map(id => Line.lost(id))
    + by_old_name(plan, impact.gained).map(id => Line.gained(id))
}

fn subscription_lines(plan: Plan, position: Size) -> List<Line> {
  claim every line in result { line is not :lost(_) | :gained(_) }

  listener = plan.original.listeners[position]
  var lines = List<Line>()
  for at, pattern in listener.patterns {
    topic_count = plan.original.topics.matching(pattern).size
    decision = plan.outcomes[position].decisions[at]
    lines.push(match decision.new_patterns {
      none => :kept(pattern, topic_count)
      some(_) => :replaced(pattern, topic_count)
    })

    if decision.flag is some(flag) { lines.push(:flagged(flag)) }
    if decision.new_patterns is some(set) { lines.append(replacement_lines(plan, set)) }
  }

  lines
}

fn replacement_lines(plan: Plan, set: [Pattern]) -> List<Line> {
  if set.is_empty() { return [:no_replacement] }
  reach = plan.topics.reach(set)
  var lines = List<Line>()
  for at, pattern in set { lines.push(:replacement(pattern, reach.topic_counts[at])) }
  if reach.overlap_count > 0 { lines.push(:overlap(reach.overlap_count)) }
  lines
}

fn by_old_name(plan: Plan, ids: [TopicId]) -> List<TopicId> {
  claim every id: TopicId { result.has(id) == ids.has(id) }

  ids.sorted_by(id => plan.original.topics.names[id][..])
}
