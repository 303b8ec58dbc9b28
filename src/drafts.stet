// Proposes a short set of patterns to replace one that no longer works. A mistake here can make a
// draft longer than it should be, but the replacements module doesn't let it make one wrong.
import ./cover
import ./names { Word }
import ./patterns { Level, Pattern }
import ./topics { TopicId, Topics }

// A pattern that matches only wanted topics, and those topics. If it may be restyled as a whole
// branch, `depth` is how many of its levels have to stay.
data Candidate { pattern: Pattern, topics: List<TopicId>, depth: Size? = none }

// Trying both a + and the words at every level would double the search's work each time. So it may
// put only so many topics under a +, in all, and then tries just the words. What it misses in a
// deep tree is left to `Goal.grow`.
const usual_allowance = 50_000
const allowance_for_each_topic = 8

// `wanted` is the topics that the pattern matched before.
pub fn propose(
  pattern: Pattern,
  wanted: [TopicId],
  before: Topics,
  after: Topics,
  allowance: Size = usual_allowance,
) -> List<Pattern> {
  require before.names.size == after.names.size

  goal = Goal { known: after, wanted: Set.of(wanted), prefers_branches: pattern.is_branch }
  guesses = Set.of(wanted.map(id => carry_over(pattern, before.names[id], after.names[id])))
  familiar = guesses.filter_map(guess => {
    if goal.allows(guess) {
      Candidate { pattern: guess, topics: after.matching(guess) }
    } else {
      none
    }
  })

  // Patterns like the old one are likelier to suit the topics that nobody knows of yet, so they
  // give way only to a shorter set.
  first_draft = goal.fewest(familiar)
  is_complete = Set.of(familiar.flat_map(candidate => candidate.topics)).size == wanted.size
  if is_complete and first_draft.size <= 1 { return first_draft }
  second_draft = goal.fewest(familiar + goal.search(allowance) + goal.grow())
  is_first_best = is_complete and first_draft.size <= second_draft.size
  var draft =
    goal.with_less_overlap(if is_first_best { first_draft } else { second_draft }, pattern)

  // In a small tree, every way to avoid an overlap is tried. Each part then gets a single pattern.
  if after.names.size <= cover.few_items and after.reach(draft).overlap_count > 0 {
    parts = goal.fewest_parts(familiar)
    if parts.size <= draft.size {
      draft = parts.flat_map(part => propose(pattern, part, before, after, allowance))
    }
  }

  draft.sorted_by(new_pattern => new_pattern.spell())
}

fn Goal.fewest(self, candidates: [Candidate]) -> List<Pattern> {
  chosen = cover.choose(candidates.map(candidate => candidate.topics[..]))
  chosen.map(position => @in_preferred_style(candidates[position]))
}

// Some brokers deliver a copy for each pattern that matches, so this narrows each pattern to the
// topics that only it has. The old pattern and the broad ones are the last to give way.
fn Goal.with_less_overlap(self, draft: [Pattern], old_pattern: Pattern) -> List<Pattern> {
  var members = draft.map(pattern => Candidate { pattern, topics: @known.matching(pattern) })
  members.sort_by(member => (member.pattern == old_pattern, member.topics.size))
  var copies = Map<TopicId, Int>()
  for member in members {
    for id in member.topics { copies.increment(id) }
  }

  var narrowed = List<Pattern>()
  for member in members {
    own = member.topics.filter(id => copies[id] == 1)
    var given_up = copy member.topics
    if not own.is_empty() {
      narrow = @narrowest(own)
      given_up.retain(id => not narrow.matches(@known.names[id]))
      narrowed.push(if given_up.is_empty() { member.pattern } else { narrow })
    }

    for id in given_up { copies[id] -= 1 }
  }

  narrowed
}

// Divides the wanted topics into the fewest parts that each have a pattern to themselves.
fn Goal.fewest_parts(self, familiar: [Candidate]) -> List<List<TopicId>> {
  preferred = Set.of(familiar.map(candidate => copy candidate.topics))

  // If a pattern matches just some set of topics, so does their narrowest. So adding one topic at a
  // time to the sets so far finds them all.
  var possible = Set<List<TopicId>>.of([[]])
  for id in @wanted {
    for part in possible.keys() {
      if @fit(part + [id]) is some(pattern) { possible.put(@known.matching(pattern)) }
    }
  }

  parts = possible.keys()
  chosen = cover.choose_disjoint(parts.map(part => part[..]), at => preferred.has(parts[at]))
  chosen.map(position => copy parts[position])
}

// Guesses how a pattern's author would have written it for a topic's new name: each word that a
// wildcard stood for is a wildcard still, wherever it has gone.
fn carry_over(pattern: Pattern, old_name: [Word], new_name: [Word]) -> Pattern {
  var levels = new_name.map(word => {
    is_free = old_name.has(word) and not pattern.levels.has(:word(word))
    if is_free { Level.plus } else { Level.word(word) }
  })

  // The levels that the # stood for go back into it, if they're still at the end.
  below = old_name[pattern.levels.size..]
  while levels.last() is some(:plus) and below.has(new_name[levels.size - 1]) { levels.pop() }
  Pattern { levels, is_branch: pattern.is_branch }
}

type Goal { known: read Topics, wanted: Set<TopicId>, prefers_branches: Bool }

// The wanted topics whose first `depth` levels match some choice of words and +.
type Group { topics: List<TopicId>, depth: Size }

fn Goal.allows(self, pattern: Pattern) -> Bool { @known.stays_within(pattern, @wanted) }

// Splits the wanted topics level by level, until each group fits one pattern.
fn Goal.search(self, base_allowance: Size) -> List<Candidate> {
  var found = List<Candidate>(), pending = Deque<Group>()
  var allowance = base_allowance + allowance_for_each_topic * @wanted.size

  // No wildcard can join a topic that begins with $ to one with another first word.
  by_reserved_word = @wanted.keys().group_by(id => {
    if patterns.is_reserved(@known.names[id]) { copy @known.names[id][0] } else { "" }
  })

  for _, topics in by_reserved_word { pending.push_back(Group { topics, depth: 0 }) }

  while pending.pop_front() is some(group) {
    if @fit(group.topics) is some(pattern) {
      found.push(Candidate { pattern, topics: group.topics, depth: group.depth })
    } else {
      ending = group.topics.filter(id => @known.names[id].size == group.depth)
      if @fit(ending) is some(pattern) { found.push(Candidate { pattern, topics: ending }) }
      for part in @split(group, edit allowance) { pending.push_back(part) }
    }
  }

  found
}

// Returns the groups one level down: one for each word, and one for a + if that differs from them.
// The + comes last, because what's found first wins a tie.
fn Goal.split(self, group: Group, edit allowance: Int) -> List<Group> {
  longer = group.topics.filter(id => @known.names[id].size > group.depth)
  var parts = longer.group_by(id => copy @known.names[id][group.depth]).values()
  if parts.size > 1 and longer.size <= allowance {
    allowance -= longer.size
    parts.push(longer)
  }

  parts.map(topics => Group { topics, depth: group.depth + 1 })
}

// Grows a pattern from each wanted topic that no earlier one matches. Unlike the search, this takes
// one try for each level, so it finds the word that tells topics apart however deep that lies.
fn Goal.grow(self) -> List<Candidate> {
  var word_counts = Map<(Size, Text), Int>()
  for id in @wanted {
    for level, word in @known.names[id] { word_counts.increment((level, word)) }
  }

  var found = List<Candidate>(), covered = Set<TopicId>(), too_wide = Set<Pattern>()
  for id in @wanted {
    if covered.has(id) { continue }
    name = @known.names[id]
    var pattern = patterns.exactly(name)

    // The rarest words give way first, so that those that stay are shared by many topics.
    levels = List.filled_by(name.size, level => Size(level))
    for level in levels.sorted_by(level => word_counts[(level, name[level])]) {
      if level == 0 and patterns.is_reserved(name) { continue }
      var wider = pattern
      wider.levels[level] = :plus
      if @allows_memoized(wider, edit too_wide) { pattern = wider }
    }

    depth = pattern.levels.find_last_where(level => level is :word(_)).map(at => at + 1) else 0
    for size in depth..=name.size {
      branch = Pattern { levels: copy pattern.levels[..size], is_branch: true }
      if @allows_memoized(branch, edit too_wide) {
        pattern = branch
        break
      }
    }

    topics = @known.matching(pattern)
    covered.extend(topics)
    found.push(Candidate { pattern: @narrowest(topics), topics, depth })
  }

  found
}

// Many topics lead to the same pattern that's too wide, so those are remembered.
fn Goal.allows_memoized(self, pattern: Pattern, edit too_wide: Set<Pattern>) -> Bool {
  if too_wide.has(pattern) { return false }
  is_allowed = @allows(pattern)
  if not is_allowed { too_wide.put(pattern) }
  is_allowed
}

// Returns none if every pattern that matches all of these topics matches too much.
fn Goal.fit(self, topics: [TopicId]) -> Pattern? {
  if topics.is_empty() { return none }
  pattern = @narrowest(topics)
  if topics.size == 1 or @allows(pattern) { pattern } else { none }
}

// Returns the narrowest pattern that matches all of these topics.
fn Goal.narrowest(self, topics: [TopicId]) -> Pattern {
  require topics.size > 0

  var pattern = patterns.exactly(@known.names[topics[0]])
  for id in topics[1..] { widen(edit pattern, @known.names[id]) }
  pattern
}

// Changes a pattern as little as it can to match this name too.
fn widen(edit pattern: Pattern, name: [Text]) {
  if name.size != pattern.levels.size { pattern.is_branch = true }
  pattern.levels.truncate(name.size)
  for at in 0..pattern.levels.size {
    if pattern.levels[at] is :word(word) and word != name[at] { pattern.levels[at] = :plus }
  }
}

// A listener that asked for a whole branch gets whole branches where it can.
fn Goal.in_preferred_style(self, candidate: Candidate) -> Pattern {
  pattern = candidate.pattern
  depth = candidate.depth else return pattern
  if not @prefers_branches { return pattern }

  // A first word stays, or the listener would get every tree that's added later.
  fewest_levels = if pattern.levels[0] is :plus { depth } else { max(depth, 1) }
  for size in fewest_levels..=pattern.levels.size {
    branch = Pattern { levels: copy pattern.levels[..size], is_branch: true }
    if @allows(branch) { return branch }
  }

  pattern
}
