// Carries a pattern through the moves, so that it follows every topic, whether it's listed or not.
// Nothing here looks at the known topics.
import ./moves { Move, is_taken, name_after, replayed }
import ./names { Word }
import ./patterns { Level, Pattern, any_receives, receives }

pub const most_patterns = 64

// No list can hold more. A claim about every name covers only those that fit in one.
const longest_list = 1 << 48

// The name that the moves give a topic, which needn't be a known one.
pub spec fn final_name(moves: [Move], name: [Word]) -> [Word] {
  claim result == replayed(moves, [name])[0]

  last = moves.last() else return name
  name_after(last, final_name(moves[..moves.size - 1], name))
}

// Whether a move takes a word that begins with $ from a deeper level of this name up to the first,
// where the wildcard that stood for it no longer matches it.
spec fn raises_reserved_word(move: Move, name: [Word]) -> Bool {
  level = match move {
    :move_branch(from, to) => if is_taken(from, name) and to.size == 0 { from.size } else { 0 }
    :swap_levels(branch, first, second) => if is_taken(branch, name) and min(first, second) == 0 {
      max(first, second)
    } else {
      0
    }
  }

  0 < level < name.size and name[level].starts_with("$")
}

// Of the unusable names, only the one that has no levels at all is beyond following.
spec fn can_follow_move(move: Move, name: [Word]) -> Bool {
  0 < name_after(move, name).size <= longest_list and not raises_reserved_word(move, name)
}

spec fn can_follow(moves: [Move], name: [Word]) -> Bool {
  claim if result { 0 < final_name(moves, name).size <= longest_list }

  last = moves.last() else return 0 < name.size <= longest_list
  earlier = moves[..moves.size - 1]
  can_follow(earlier, name) and can_follow_move(last, final_name(earlier, name))
}

// Whether the set gets every topic that the pattern would have got, listed or not, under the name
// that the moves give it.
pub spec fn misses_nothing(set: [Pattern], pattern: Pattern, moves: [Move]) -> Bool {
  every name: [Word] {
    if receives(pattern, name) and can_follow(moves, name) {
      any_receives(set, final_name(moves, name))
    }
  }
}

// Returns a subscription's followed set, or none if a move leaves that with too many patterns.
pub fn follow(pattern: Pattern, moves: [Move]) -> List<Pattern>? {
  claim if result is some(set) { misses_nothing(set, pattern, moves) }

  var set: List<Pattern> = [pattern]
  for at, move in moves {
    invariant misses_nothing(set, pattern, moves[..at])

    follow_move(edit set, move)
    if set.size > most_patterns { return none }
  }

  set.sorted_by(member => member.spell())
}

// Whether each topic that `before` matches is matched by `after` once the move has renamed it.
spec fn keeps_up(before: [Pattern], after: [Pattern], move: Move) -> Bool {
  every name: [Word] {
    if any_receives(before, name) and can_follow_move(move, name) {
      any_receives(after, name_after(move, name))
    }
  }
}

fn follow_move(edit set: List<Pattern>, move: Move) {
  claim keeps_up(old set, set, move)

  parts = set.filter_map(pattern => part_within(pattern, move.branch()))
  if parts.is_empty() { return }

  // A pattern that is its own part lies wholly within the branch.
  set.retain(pattern => not parts.has(pattern))
  moved = parts.flat_map(part => renamed(part, move))
  prove keeps_up(parts, moved, move)
  add_uncovered(edit set, moved)
}

spec fn lies_within(pattern: Pattern, branch: [Word]) -> Bool {
  branch.size <= pattern.levels.size
    and (every at, word in branch { pattern.levels[at] is :word(own) and own == word })
    and (branch.size > 0 or not pattern.is_reserved())
}

// Returns none if the pattern can match no name in the branch.
fn part_within(pattern: Pattern, branch: [Word]) -> Pattern? {
  claim if result is some(part) { lies_within(part, branch) }
  claim every name: [Word] {
    (result is some(part) and receives(part, name))
      == (receives(pattern, name) and is_taken(branch, name))
  }

  if pattern.is_reserved() != patterns.is_reserved(branch) { return none }
  if pattern.levels.size < branch.size and not pattern.is_branch { return none }
  shared = min(pattern.levels.size, branch.size)
  for at in 0..shared {
    if pattern.levels[at] is :word(word) and word != branch[at] { return none }
  }

  Pattern { ..pattern, levels: patterns.exactly(branch).levels + pattern.levels[shared..] }
}

fn renamed(part: Pattern, move: Move) -> List<Pattern> {
  proved require lies_within(part, move.branch())
  claim every name: [Word] {
    if receives(part, name) and can_follow_move(move, name) {
      any_receives(result, name_after(move, name))
    }
  }

  match move {
    :move_branch(from, to) => [
      Pattern { ..part, levels: patterns.exactly(to).levels + part.levels[from.size..] },
    ]
    :swap_levels(_, first, second) => swapped(part, min(first, second), max(first, second))
  }
}

fn swapped(take part: Pattern, upper: Size, deeper: Size) -> List<Pattern> {
  require upper <= deeper
  claim every name: [Word] {
    if receives(old part, name) and name.size <= deeper { any_receives(result, name) }
  }

  claim every name: [Word] {
    if receives(old part, name)
        and name.size > deeper
        and not (upper == 0 and deeper > 0 and name[deeper].starts_with("$")) {
      any_receives(result, name.with_item_at(upper, name[deeper]).with_item_at(deeper, name[upper]))
    }
  }

  var set = List<Pattern>()
  if part.is_branch and part.levels.get(upper) is some(:word(_)) {
    // The # is spelled out, and the names that are too short to be swapped keep their levels.
    while part.levels.size <= deeper {
      invariant every name: [Word] {
        if receives(old part, name) {
          receives(part, name) or (name.size <= deeper and any_receives(set, name))
        }
      }

      set.push(Pattern { levels: part.levels })
      part.levels.push(Level.plus)
    }
  }

  if deeper < part.levels.size { part.levels.swap(upper, deeper) }
  set.push(part)
  set
}

// No pattern in the set covers another, and that stays so.
fn add_uncovered(edit set: List<Pattern>, more: [Pattern]) {
  claim every name: [Word] {
    if name.size > 0 and (any_receives(old set, name) or any_receives(more, name)) {
      any_receives(set, name)
    }
  }

  for pattern in more {
    if set.any(other => other.covers(pattern)) { continue }
    set.retain(other => not pattern.covers(other))
    set.push(pattern)
  }
}
