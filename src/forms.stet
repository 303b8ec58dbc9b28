// What the user has entered so far in the dialog for a move or a swap.
import ./moves { Move }
import ./names { Name, Word }

// `topic_count` is how many topics would move, and `example` is one of them if there are any.
pub data MoveForm { from: Name, example: Name, topic_count: Size, typed: Text }

// As with mv, a path that ends in a slash is the branch to move into. With no path at all, what's
// in the branch goes to the top of the tree.
pub fn MoveForm.move(self) -> Move fails names.BadSpelling {
  path = @typed.trim()
  if path.is_empty() { return :move_branch(@from, []) }
  var to = names.parse(path)
  if path.ends_with("/") {
    to.pop()
    to.extend(@from.last_items(1))
  }

  :move_branch(@from, to)
}

// The words that a branch's topics have at one level, as far as the dialog can show them.
pub data LevelSummary {
  first_words: Set<Text> = Set(),
  has_more: Bool = false,
  topic_count: Size = 0,
}

const words_shown = 4

// `levels` are those below the branch, and `cursor` and `marked` are positions among them.
pub data SwapForm {
  branch: Name,
  example: Name,
  topic_count: Size,
  levels: List<LevelSummary>,
  cursor: Size = 0,
  // The mark that was set later comes second.
  marked: (Size, Size) = (1, 0),
}

// Returns none if there aren't two levels below the branch.
pub fn SwapForm.of(branch: [Word], known: [Name]) -> SwapForm? {
  var form = SwapForm { branch: copy branch, example: [], topic_count: 0, levels: [] }
  for name in known {
    if not moves.takes(branch, name) { continue }
    form.topic_count += 1
    if name.size > form.example.size { form.example = name }
    form.levels.grow_to(name.size - branch.size, LevelSummary {})
    for at, word in name[branch.size..] { form.levels[at].add(word) }
  }

  if form.levels.size >= 2 { form } else { none }
}

fn LevelSummary.add(edit self, word: Str) {
  @topic_count += 1
  if @first_words.size < words_shown {
    @first_words.add(word)
  } else if not @first_words.has(word) {
    @has_more = true
  }
}

pub fn SwapForm.is_marked(self, row: Size) -> Bool { row == @marked.0 or row == @marked.1 }

// Two levels are always marked, so the older mark gives way.
pub fn SwapForm.mark(edit self) {
  if @cursor != @marked.1 { @marked = (@marked.1, @cursor) }
}

pub fn SwapForm.too_short_count(self) -> Size {
  @topic_count - @levels[max(@marked.0, @marked.1)].topic_count
}

pub fn SwapForm.move(self) -> Move {
  (a, b) = @marked
  :swap_levels(@branch, @branch.size + min(a, b), @branch.size + max(a, b))
}

fn destination(from: Name, typed: Str) -> Name? {
  :move_branch(_, to) =
    MoveForm { from, example: from, topic_count: 1, typed }.move() else return none
  to
}

expect destination(["a", "b"], " x/y ") == ["x", "y"]
expect destination(["a", "b"], "x/y/") == ["x", "y", "b"]
expect destination([], "x/") == ["x"]
expect destination(["a"], "") == []
expect destination(["a"], "x/#") fails :wildcard_in_name
