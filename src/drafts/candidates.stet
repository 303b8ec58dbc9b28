// Three ways to find candidates: from the old pattern, by a search from the top of the tree, and by
// growing one from each topic.
part of drafts

// Returns the old pattern as it might be written for each topic, where that doesn't match too much.
fn Goal.familiar_candidates(self) -> List<Candidate> {
  guesses = Set.of(@wanted.map(id => carry_over(@old_pattern, @before.names[id], @after.names[id])))
  guesses.filter_map(guess => {
    if @allows(guess) { Candidate { pattern: guess, topics: @after.matching(guess) } } else { none }
  })
}

// Guesses how a pattern's author would have written it for a topic's new name: each word that a
// wildcard stood for is a wildcard still, wherever it has gone.
fn carry_over(pattern: Pattern, old_name: [Word], new_name: [Word]) -> Pattern {
  var levels = new_name.map(word => {
    is_free = old_name.has(word) and not pattern.levels.has(:word(word))
    if is_free { Level.plus } else { Level.word(word) }
  })

  // The levels that the # stood for go back into it, if they're still at the end.
  below = old_name[pattern.levels.size..]
  while levels.last() is some(:plus) and below.has(new_name[levels.size - 1]) { levels.pop() }
  Pattern { levels, is_branch: pattern.is_branch }
}

// Trying both a + and the words at every level would double the search's work each time. So it may
// put only so many topics under a +, in all, and then tries just the words. What it misses in a
// deep tree is left to `grown_candidates`.
const usual_allowance = 50_000
const allowance_for_each_topic = 8

// The wanted topics whose first `depth` levels match some choice of words and +.
type Group { topics: List<TopicId>, depth: Size }

// Splits the wanted topics level by level, until each group fits one pattern.
fn Goal.searched_candidates(self) -> List<Candidate> {
  var found = List<Candidate>(), pending = Deque<Group>()
  var allowance = @allowance + allowance_for_each_topic * @wanted.size

  // No wildcard can join a topic that begins with $ to one with another first word.
  by_reserved_word = @wanted.keys().group_by(id => {
    if patterns.is_reserved(@after.names[id]) { copy @after.names[id][0] } else { "" }
  })

  for _, topics in by_reserved_word { pending.push_back(Group { topics, depth: 0 }) }

  while pending.pop_front() is some(group) {
    if @fit(group.topics) is some(pattern) {
      found.push(Candidate { pattern, topics: group.topics, depth: group.depth })
    } else {
      ending = group.topics.filter(id => @after.names[id].size == group.depth)
      if @fit(ending) is some(pattern) { found.push(Candidate { pattern, topics: ending }) }
      for part in @split(group, edit allowance) { pending.push_back(part) }
    }
  }

  found
}

// Returns the groups one level down: one for each word, and one for a + if that differs from them.
// The + comes last, because what's found first wins a tie.
fn Goal.split(self, group: Group, edit allowance: Int) -> List<Group> {
  longer = group.topics.filter(id => @after.names[id].size > group.depth)
  var parts = longer.group_by(id => copy @after.names[id][group.depth]).values()
  if parts.size > 1 and longer.size <= allowance {
    allowance -= longer.size
    parts.push(longer)
  }

  parts.map(topics => Group { topics, depth: group.depth + 1 })
}

// Grows a pattern from each wanted topic that no earlier one matches. Unlike the search, this takes
// one try for each level, so it finds the word that tells topics apart however deep that lies.
fn Goal.grown_candidates(self) -> List<Candidate> {
  word_counts = @word_counts()
  var found = List<Candidate>(), covered = Set<TopicId>(), too_wide = Set<Pattern>()
  for id in @wanted {
    if covered.has(id) { continue }
    pattern = @with_wildcards(@after.names[id], word_counts, edit too_wide)
    depth = pattern.levels.find_last_where(level => level is :word(_)).map(at => at + 1) else 0
    widest = widest_branch(pattern, depth, branch => @allows_memoized(branch, edit too_wide))
    topics = @after.matching(widest)
    covered.extend(topics)
    found.push(Candidate { pattern: @narrowest(topics), topics, depth })
  }

  found
}

// For a level and a word, how many of the wanted topics have that word there.
type WordCounts = Map<(Size, Text), Int>

fn Goal.word_counts(self) -> WordCounts {
  var counts = Map<(Size, Text), Int>()
  for id in @wanted {
    for level, word in @after.names[id] { counts.increment((level, word)) }
  }

  counts
}

// Turns each of a name's words into a +, unless it would then match too much. The rarest words give
// way first, so that those that stay are shared by many topics.
fn Goal.with_wildcards(
  self,
  name: [Word],
  word_counts: WordCounts,
  edit too_wide: Set<Pattern>,
) -> Pattern {
  var pattern = patterns.exactly(name)
  levels = List.filled_by(name.size, level => Size(level))
  for level in levels.sorted_by(level => word_counts[(level, name[level])]) {
    if level == 0 and patterns.is_reserved(name) { continue }
    var wider = pattern
    wider.levels[level] = :plus
    if @allows_memoized(wider, edit too_wide) { pattern = wider }
  }

  pattern
}

// Many topics lead to the same pattern that's too wide, so those are remembered.
fn Goal.allows_memoized(self, pattern: Pattern, edit too_wide: Set<Pattern>) -> Bool {
  if too_wide.has(pattern) { return false }
  is_allowed = @allows(pattern)
  if not is_allowed { too_wide.put(pattern) }
  is_allowed
}
