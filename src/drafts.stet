// Proposes a short set of patterns to replace one that no longer works. A mistake here can make a
// draft longer than it should be, but the repairs module doesn't let it make one wrong.
import ./patterns { Level, Pattern }
import ./topics { TopicId, Topics }

// `wanted` is the topics that the pattern matched before.
pub fn propose(
  pattern: Pattern,
  wanted: [TopicId],
  before: Topics,
  after: Topics,
) -> List<Pattern> {
  Set.of(wanted.map(id => carry_over(pattern, before.names[id], after.names[id]))).into_list()
}

// Guesses how a pattern's author would have written it for a topic's new name: each word that a
// wildcard stood for is a wildcard still, wherever it has gone.
fn carry_over(pattern: Pattern, old_name: [Text], new_name: [Text]) -> Pattern {
  var levels = new_name.map(word => {
    is_free = old_name.has(word) and not pattern.levels.has(:word(word))
    if is_free { Level.plus } else { Level.word(word) }
  })

  // The levels that the # stood for go back into it, if they're still at the end.
  below = old_name[pattern.levels.size..]
  while levels.last() is some(:plus) and below.has(new_name[levels.size - 1]) { levels.pop() }
  Pattern { levels, is_branch: pattern.is_branch }
}
