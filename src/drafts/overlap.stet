// Some brokers deliver a copy for each pattern that matches, so a draft avoids overlap where it can
// without getting longer.
part of drafts

fn Goal.with_less_overlap(self, draft: [Pattern], familiar: [Candidate]) -> List<Pattern> {
  narrowed = @narrow_each(draft)
  if @after.names.size > cover.few_items or @after.reach(narrowed).overlap_count == 0 {
    return narrowed
  }

  // In a small tree, every way to avoid an overlap is tried.
  parts = @fewest_parts(familiar)
  if parts.size <= narrowed.size { parts.flat_map(part => @draft_for_part(part)) } else { narrowed }
}

// Narrows each pattern to the topics that only it has. The old pattern and the broad ones are the
// last to give way.
fn Goal.narrow_each(self, draft: [Pattern]) -> List<Pattern> {
  var members = draft.map(pattern => Candidate { pattern, topics: @after.matching(pattern) })
  members.sort_by(member => (member.pattern == @old_pattern, member.topics.size))
  var copies = Map<TopicId, Int>()
  for member in members {
    for id in member.topics { copies.increment(id) }
  }

  var narrowed = List<Pattern>()
  for member in members {
    own = member.topics.filter(id => copies[id] == 1)
    var given_up = copy member.topics
    if not own.is_empty() {
      narrow = @narrowest(own)
      given_up.retain(id => not narrow.matches(@after.names[id]))
      narrowed.push(if given_up.is_empty() { member.pattern } else { narrow })
    }

    for id in given_up { copies[id] -= 1 }
  }

  narrowed
}

// Divides the wanted topics into the fewest parts that each have a pattern to themselves.
fn Goal.fewest_parts(self, familiar: [Candidate]) -> List<List<TopicId>> {
  // `cover.choose_disjoint` uses each topic's id as the number of a bit. So the whole tree has to
  // be small, and not just the part that's wanted.
  require @after.names.size <= cover.few_items

  preferred = Set.of(familiar.map(candidate => copy candidate.topics))

  // If a pattern matches just some set of topics, so does their narrowest. So adding one topic at a
  // time to the sets so far finds them all.
  var possible = Set<List<TopicId>>.of([[]])
  for id in @wanted {
    for part in possible.keys() {
      if @fit(part + [id]) is some(pattern) { possible.put(@after.matching(pattern)) }
    }
  }

  parts = possible.keys()
  chosen = cover.choose_disjoint(parts.map(part => part[..]), at => preferred.has(parts[at]))
  chosen.map(position => copy parts[position])
}

// One pattern can match a whole part, so that's all that this draft has.
fn Goal.draft_for_part(self, part: [TopicId]) -> List<Pattern> {
  goal = Goal { ..self, wanted: Set.of(part) }
  goal.shortest(goal.familiar_candidates())
}
