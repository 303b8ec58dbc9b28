import ./helpers/editor { Editor }
import ./helpers/keys { down, left, right }
import ./helpers/sample_home { home_plan, move, plan_from_files, plan_of }
import ./model { SmallBroker }

test "a small tree starts open, with its branches in order and counted" {
  editor = Editor(plan_of(["b/y", "a", "b/x", "/z", "a/k"], []))
  rows = editor.screen.lines()[1..10].map(line => line.split_text("│").list()[1].trim())
  expect rows == ["▾ all topics 5", "▾ (empty) 1", "z", "▾ a • 2", "k", "▾ b 2", "x", "y", ""]
}

test "a large tree starts folded" {
  editor = Editor(plan_of(List.filled_by(100, n => "site/{n}"), []))
  expect editor.shows("▸ site 100") and editor.app.outline.row_count() == 2
}

test "Left folds a branch and then leaves it, and Right opens one and then enters it" {
  var editor = Editor()
  editor.press(down + down + left)
  expect editor.shows("▸ hall 2") and editor.selected() == "home/hall"
  editor.press(down + left + left)
  expect editor.selected() == "home"
  editor.press(right + right + right + right)
  expect editor.shows("▾ hall 2") and editor.selected() == "home/hall/lamp"
}

test "a renamed topic shows its old name" {
  editor = Editor(home_plan([move("home/shed", "home/yard")]))
  expect editor.shows("temp was home/shed/temp") and editor.shows("home 3 (1 renamed)")
}

test "the tree has each branch once, with the model's counts" (small: SmallBroker) {
  broker = small.broker()
  outline = Outline.new(Frozen.of(plan_from_files(broker.topics_text, "", broker.moves)))

  // For each branch, how many topics it has, and how many of them are renamed.
  var counts = Map<List<Text>, (Int, Int)>()
  for topic in broker.topics {
    words = topic.new_path.split('/').map(word => copy word)
    for depth in 0..=words.size {
      edit count = counts.get_or_insert(words[..depth], (0, 0))
      count = (count.0 + 1, count.1 + Int(topic.old_path != topic.new_path))
    }
  }

  expect outline.nodes.value.map(node => {
    (outline.branch(node).map(word => "{word}"), Int(node.topic_count), Int(node.renamed_count))
  }) == counts.map((branch, count) => (copy branch, count.0, count.1)).sorted()
}

test "trying one place after another for the whole tree doesn't pile up open branches" {
  start = Frozen.of(home_plan())
  var outline = Outline.new(start)
  for attempt in 0..10 {
    step = Move.move_branch([], [Word("site{attempt}")])
    outline.show_move(Frozen.of(home_plan([step])), step)
    outline.show(start, [])
  }

  // Each of the eleven trees has at most seven branches to open.
  expect outline.open.value.size <= 11 * 7
}

// That keeps the outline's memory, and so the cost of a move, in line with the trees themselves.
test "through any moves and undos, only branches that have been shown are remembered as open" (
  small: SmallBroker,
) {
  broker = small.broker()
  plan_after = List.filled_by(broker.moves.size + 1, count => {
    Frozen.of(plan_from_files(broker.topics_text, "", broker.moves[..count]))
  })

  var shown = Set<Name>()
  for plan in plan_after {
    for name in plan.topics.names {
      for depth in 0..=name.size { shown.add(name[..depth]) }
    }
  }

  var outline = Outline.new(plan_after[0])
  for at, step in broker.moves {
    outline.show_move(plan_after[at + 1], step)
    outline.show(plan_after[at], step.branch())
    outline.show_move(plan_after[at + 1], step)
    expect outline.open.value.difference(shown).is_empty()
  }
}
