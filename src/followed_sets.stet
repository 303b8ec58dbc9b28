// Carries a pattern through the moves, so that it follows every topic, whether it's listed or not.
// Nothing here looks at the known topics.
import ./moves { Move, is_taken, name_after, replayed }
import ./names { Word }
import ./patterns { Level, Pattern, receives }
import ./repairs { any_receives }

pub const most_patterns = 64

// The name that the moves give a topic, which needn't be a known one.
pub spec fn final_name(moves: [Move], name: [Word]) -> [Word] { replayed(moves, [name])[0] }

// Whether a move takes a word that begins with $ from a deeper level of this name up to the first,
// where the wildcard that stood for it no longer matches it.
spec fn raises_reserved_word(move: Move, name: [Word]) -> Bool {
  level = match move {
    :move_branch(from, to) => if is_taken(from, name) and to.size == 0 { from.size } else { 0 }
    :swap_levels(branch, first, second) => if is_taken(branch, name) and min(first, second) == 0 {
      max(first, second)
    } else {
      0
    }
  }

  0 < level < name.size and name[level].starts_with("$")
}

// Of the unusable names, only the one that has no levels at all is beyond following.
spec fn can_follow_move(move: Move, name: [Word]) -> Bool {
  name_after(move, name).size > 0 and not raises_reserved_word(move, name)
}

spec fn can_follow(moves: [Move], name: [Word]) -> Bool {
  last = moves.last() else return name.size > 0
  earlier = moves[..moves.size - 1]
  can_follow(earlier, name) and can_follow_move(last, final_name(earlier, name))
}

// Whether the set gets every topic that the pattern would have got, listed or not, under the name
// that the moves give it.
pub spec fn misses_nothing(set: [Pattern], pattern: Pattern, moves: [Move]) -> Bool {
  every name: List<Word> {
    if receives(pattern, name) and can_follow(moves, name) {
      any_receives(set, final_name(moves, name))
    }
  }
}

// Returns a subscription's followed set, or none if a move leaves that with too many patterns.
pub fn follow(pattern: Pattern, moves: [Move]) -> List<Pattern>? {
  claim if result is some(set) { misses_nothing(set, pattern, moves) }

  var set: List<Pattern> = [pattern]
  for move in moves {
    follow_move(edit set, move)
    if set.size > most_patterns { return none }
  }

  set.sorted_by(member => member.spell())
}

fn follow_move(edit set: List<Pattern>, move: Move) {
  parts = set.filter_map(pattern => part_within(pattern, move.branch()))
  if parts.is_empty() { return }

  // A pattern that is its own part lies wholly within the branch.
  set.retain(pattern => not parts.has(pattern))
  for part in parts {
    for pattern in renamed(part, move) { add_unless_covered(edit set, pattern) }
  }
}

// Returns none if the pattern can match no name in the branch.
fn part_within(pattern: Pattern, branch: [Word]) -> Pattern? {
  if pattern.is_reserved() != patterns.is_reserved(branch) { return none }
  if pattern.levels.size < branch.size and not pattern.is_branch { return none }
  shared = min(pattern.levels.size, branch.size)
  for at in 0..shared {
    if pattern.levels[at] is :word(word) and word != branch[at] { return none }
  }

  Pattern { ..pattern, levels: patterns.exactly(branch).levels + pattern.levels[shared..] }
}

// `part` lies wholly within the move's branch.
fn renamed(part: Pattern, move: Move) -> List<Pattern> {
  match move {
    :move_branch(from, to) => [
      Pattern { ..part, levels: patterns.exactly(to).levels + part.levels[from.size..] },
    ]
    :swap_levels(_, first, second) => swapped(part, min(first, second), max(first, second))
  }
}

fn swapped(take part: Pattern, upper: Size, deeper: Size) -> List<Pattern> {
  var set = List<Pattern>()
  if part.is_branch and part.levels.get(upper) is some(:word(_)) {
    // The # is spelled out, and the names that are too short to be swapped keep their levels.
    while part.levels.size <= deeper {
      set.push(Pattern { levels: part.levels })
      part.levels.push(Level.plus)
    }
  }

  if deeper < part.levels.size { part.levels.swap(upper, deeper) }
  set.push(part)
  set
}

// No pattern in the set covers another, and that stays so.
fn add_unless_covered(edit set: List<Pattern>, pattern: Pattern) {
  if set.any(other => other.covers(pattern)) { return }
  set.retain(other => not pattern.covers(other))
  set.push(pattern)
}
