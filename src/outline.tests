import ./model { SmallBroker }
import ./sample_home { home_plan, plan_of }

test "the tree has each branch once, with the model's counts" (small: SmallBroker) {
  broker = small.broker()
  outline = Outline.new(Frozen.of(plan_of(broker.topics_text, "", broker.moves)))

  // For each branch, how many topics it has, and how many of them are renamed.
  var counts = Map<List<Text>, (Int, Int)>()
  for topic in broker.topics {
    words = topic.new_path.split('/').map(word => copy word)
    for depth in 0..=words.size {
      edit count = counts.get_or_insert(words[..depth], (0, 0))
      count = (count.0 + 1, count.1 + Int(topic.old_path != topic.new_path))
    }
  }

  expect outline.nodes.value.map(node => {
    (outline.branch(node).map(word => "{word}"), Int(node.topic_count), Int(node.renamed_count))
  }) == counts.map((branch, count) => (copy branch, count.0, count.1)).sorted()
}

test "trying one place after another for the whole tree doesn't pile up open branches" {
  start = Frozen.of(home_plan())
  var outline = Outline.new(start)
  for attempt in 0..10 {
    step = Move.move_branch([], [Word("site{attempt}")])
    outline.follow(Frozen.of(home_plan([step])), step)
    outline.show(start, [])
  }

  // Each of the eleven trees has at most seven branches to open.
  expect outline.open.value.size <= 11 * 7
}
