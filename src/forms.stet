// What the user has entered so far in the dialog for a move.
import ./moves { Move }
import ./names { Name }

// `example` is one of the topics in the branch.
pub data MoveForm { from: Name, example: Name, topic_count: Size, typed: Text }

// As with mv, a path that ends in a slash is the branch to move into. With no path at all, what's
// in the branch goes to the top of the tree.
pub fn MoveForm.move(self) -> Move fails names.BadSpelling {
  path = @typed.trim()
  if path.is_empty() { return :move_branch(@from, []) }
  var to = names.parse(path)
  if path.ends_with("/") {
    to.pop()
    to.extend(@from.last_items(1))
  }

  :move_branch(@from, to)
}

fn destination(from: Name, typed: Str) -> Name? {
  :move_branch(_, to) =
    MoveForm { from, example: from, topic_count: 1, typed }.move() else return none
  to
}

expect destination(["a", "b"], " x/y ") == ["x", "y"]
expect destination(["a", "b"], "x/y/") == ["x", "y", "b"]
expect destination([], "x/") == ["x"]
expect destination(["a"], "") == []
expect destination(["a"], "x/#") fails :wildcard_in_name
