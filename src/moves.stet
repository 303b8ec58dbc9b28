// The two ways to reshape the tree, and what they do to the topics' names.
import ./names { BadSpelling, Name, Word }
import ./patterns
import ./topics { Topics, are_distinct }

// A branch is the words that its topics begin with, and the empty one is "all topics". Levels count
// from 0, at the top of the tree.
pub type Move =
  | move_branch(from: Name, to: Name)
  | swap_levels(branch: Name, first: Size, second: Size)

pub type Refusal =
  // Two topics, under their names from before the move, and the path that both would have.
  | same_path(first: Name, second: Name, path: Name)
  | bad_name(name: Name, problem: BadSpelling)

// Whether a move or a swap of this branch applies to a topic. No broker would rename its own, such
// as $SYS/uptime, so those are left out unless the branch itself begins with $.
pub spec fn is_taken(branch: [Word], name: [Word]) -> Bool {
  branch.is_prefix_of(name)
    and not (branch.size == 0 and name.size > 0 and name[0].size > 0 and name[0][0] == '$')
}

// The name that a topic has after a move. A topic that's too short to have both of the levels that
// are swapped stays where it is.
pub spec fn name_after(move: Move, name: [Word]) -> [Word] {
  match move {
    :move_branch(from, to) => if is_taken(from, name) { to + name[from.size..] } else { name }
    :swap_levels(branch, first, second) => {
      if is_taken(branch, name) and first < name.size and second < name.size {
        name.with_item_at(first, name[second]).with_item_at(second, name[first])
      } else {
        name
      }
    }
  }
}

pub spec fn names_after(move: Move, before: [[Word]]) -> [[Word]] {
  before.map(name => name_after(move, name))
}

// A move is refused exactly when it would give two topics one path, or a topic no usable path. Nor
// may a name begin with a byte-order mark, which the input files would drop.
pub spec fn is_allowed(move: Move, before: [[Word]]) -> Bool {
  after = names_after(move, before)
  are_distinct(after) and every name in after {
    names.is_usable(name) and not name[0].starts_with(names.byte_order_mark)
  }
}

// The names that these moves lead to, when they're made in order.
pub spec fn replayed(moves: [Move], before: [[Word]]) -> [[Word]] {
  claim result.size == before.size

  last = moves.last() else return before
  names_after(last, replayed(moves[..moves.size - 1], before))
}

// Whether each move is allowed when its turn comes.
pub spec fn are_allowed(moves: [Move], before: [[Word]]) -> Bool {
  every at, move in moves { is_allowed(move, replayed(moves[..at], before)) }
}

pub fn takes(branch: [Word], name: [Word]) -> Bool {
  claim result == is_taken(branch, name)

  if branch.is_empty() { not patterns.is_reserved(name) } else { name.starts_with(branch) }
}

pub fn Move.rename(self, name: [Word]) -> Name {
  claim result == name_after(self, name)

  // Nothing outside the branch is renamed.
  claim @branch().is_prefix_of(name) or result == name

  if not takes(@branch(), name) { return copy name }
  match self {
    :move_branch(from, to) => to + name[from.size..]
    :swap_levels(_, first, second) => {
      var swapped = copy name
      if max(first, second) < name.size { swapped.swap(first, second) }
      swapped
    }
  }
}

pub fn Move.branch(self) -> [Word] {
  claim if self is :move_branch(from, _) { result == from }
  claim if self is :swap_levels(branch, _, _) { result == branch }

  match self {
    :move_branch(from, _) => from
    :swap_levels(branch, _, _) => branch
  }
}

// Returns the same topics, with the same ids, after the move.
pub fn Move.apply(self, before: Topics) -> Topics fails Refusal {
  claim if succeeds { result.names == names_after(self, before.names) }

  claim succeeds == is_allowed(self, before.names)

  // A move or a swap of all topics never renames one of the broker's own.
  claim if succeeds and @branch().is_empty() {
    every id, name in before.names {
      if name[0].starts_with("$") { result.names[id] == name }
    }
  }

  renamed = before.names.map(name => @rename(name))
  for id, name in renamed {
    if names.shape_problem(name) is some(problem) {
      fail Refusal.bad_name(before.names[id], problem)
    }

    if name[0].starts_with(names.byte_order_mark) {
      fail Refusal.bad_name(before.names[id], :byte_order_mark)
    }
  }

  Topics.new(renamed) catch collision {
    fail Refusal.same_path(
      before.names[collision.first],
      before.names[collision.second],
      collision.name,
    )
  }
}

pub fn Move.describe(self) -> Text {
  match self {
    :move_branch(from, []) => "move what's in {names.spell_branch(from)} to the top"
    :move_branch(from, to) => "move {names.spell_branch(from)} to {names.spell_branch(to)}"
    :swap_levels(branch, first, second) =>
      "swap levels {first + 1} and {second + 1} of {names.spell_branch(branch)}"
  }
}

pub fn Refusal.describe(self) -> Text {
  match self {
    :same_path(first, second, path) =>
      "{names.spell(first)} and {names.spell(second)} would both be {names.spell(path)}"
    :bad_name(name, problem) => "{names.spell(name)} would have no usable name: {problem.message}"
  }
}
