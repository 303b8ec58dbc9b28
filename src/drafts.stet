// Proposes a short set of patterns to replace one that no longer works. A mistake here can make a
// draft longer than it should be, but the replacements module doesn't let it make one wrong.
//
// A draft is made in three steps. It finds patterns that match only wanted topics
// (drafts/candidates.stet), chooses few of those that between them match all (cover.stet), and then
// takes out what overlap it can (drafts/overlap.stet).
part drafts/candidates, drafts/overlap

import ./cover
import ./names { Word }
import ./patterns { Level, Pattern }
import ./topics { TopicId, Topics }

// A draft has to match the `wanted` topics under their names in `after`, and no others.
type Goal {
  old_pattern: read Pattern,
  before: read Topics,
  after: read Topics,
  wanted: Set<TopicId>,
  // This limits the work of `searched_candidates`.
  allowance: Size,
}

// A pattern that matches only wanted topics, and those topics. If it may be restyled as a whole
// branch, `depth` is how many of its levels have to stay.
data Candidate { pattern: Pattern, topics: List<TopicId>, depth: Size? = none }

// `wanted` is the topics that the pattern matched before.
pub fn propose(
  pattern: Pattern,
  wanted: [TopicId],
  before: Topics,
  after: Topics,
  allowance: Size = usual_allowance,
) -> List<Pattern> {
  require before.names.size == after.names.size

  goal = Goal { old_pattern: pattern, before, after, wanted: Set.of(wanted), allowance }
  familiar = goal.familiar_candidates()
  draft = goal.shortest(familiar)
  if draft.size <= 1 { return draft }
  goal.with_less_overlap(draft, familiar).sorted_by(member => member.spell())
}

// Patterns like the old one are likelier to suit the topics that nobody knows of yet, so they give
// way only to a shorter set.
fn Goal.shortest(self, familiar: [Candidate]) -> List<Pattern> {
  from_familiar = @choose(familiar)
  is_complete = Set.of(familiar.flat_map(candidate => candidate.topics)).size == @wanted.size
  if is_complete and from_familiar.size <= 1 { return from_familiar }
  from_all = @choose(familiar + @searched_candidates() + @grown_candidates())
  if is_complete and from_familiar.size <= from_all.size { from_familiar } else { from_all }
}

fn Goal.choose(self, candidates: [Candidate]) -> List<Pattern> {
  chosen = cover.choose(candidates.map(candidate => candidate.topics[..]))
  chosen.map(position => @in_preferred_style(candidates[position]))
}

// A listener that asked for a whole branch gets whole branches where it can.
fn Goal.in_preferred_style(self, candidate: Candidate) -> Pattern {
  pattern = candidate.pattern
  depth = candidate.depth else return pattern
  if not @old_pattern.is_branch { return pattern }

  // A first word stays, or the listener would get every tree that's added later.
  fewest_levels = if pattern.levels[0] is :plus { depth } else { max(depth, 1) }
  widest_branch(pattern, fewest_levels, branch => @allows(branch))
}

// Puts a # in place of as many of the pattern's last levels as it may. If no such branch is
// allowed, this returns the pattern itself.
fn widest_branch(
  pattern: Pattern,
  fewest_levels: Size,
  is_allowed: fn(Pattern) -> Bool,
) -> Pattern {
  for size in fewest_levels..=pattern.levels.size {
    branch = Pattern { levels: copy pattern.levels[..size], is_branch: true }
    if is_allowed(branch) { return branch }
  }

  pattern
}

fn Goal.allows(self, pattern: Pattern) -> Bool { @after.stays_within(pattern, @wanted) }

// Returns none if every pattern that matches all of these topics matches too much.
fn Goal.fit(self, topics: [TopicId]) -> Pattern? {
  if topics.is_empty() { return none }
  pattern = @narrowest(topics)
  if topics.size == 1 or @allows(pattern) { pattern } else { none }
}

// Returns the narrowest pattern that matches all of these topics.
fn Goal.narrowest(self, topics: [TopicId]) -> Pattern {
  require topics.size > 0

  var pattern = patterns.exactly(@after.names[topics[0]])
  for id in topics[1..] { widen(edit pattern, @after.names[id]) }
  pattern
}

// Changes a pattern as little as it can to match this name too.
fn widen(edit pattern: Pattern, name: [Text]) {
  if name.size != pattern.levels.size { pattern.is_branch = true }
  pattern.levels.truncate(name.size)
  for at in 0..pattern.levels.size {
    if pattern.levels[at] is :word(word) and word != name[at] { pattern.levels[at] = :plus }
  }
}
