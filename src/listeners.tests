// Returns the ids of the topics that are gained, and of those that are lost.
import ./helpers/samples { SmallName, SmallPattern, set_of, small_renaming, topics_of }
import ./model

fn changes(subscribed: [Text], before: [Text], after: [Text]) -> (List<TopicId>, List<TopicId>) {
  listener = Listener { name: "log", patterns: set_of(subscribed) }

  impact = listener.impact(topics_of(before), topics_of(after))
  (impact.gained, impact.lost)
}

fn gets(listener: Listener, name: [Text]) -> Bool {
  listener.patterns.any(pattern => model.matches(pattern.spell(), name.join("/")))
}

test "a listener gains what moves into its patterns, and loses what moves out" {
  expect changes(["a/#"], ["a/x", "a/y", "b/z"], ["a/x", "b/y", "a/z"]) == ([2], [1])
}

test "a topic that moves between a listener's subscriptions is neither gained nor lost" {
  expect changes(["a/#", "b/#"], ["a/x", "b/y"], ["b/x", "b/y"]) == ([], [])
}

test "a different topic under the same name is a gain and a loss" {
  expect changes(["a/b"], ["a/b", "b/a"], ["b/a", "a/b"]) == ([1], [0])
}

test "listeners that share some of their patterns each get their own counts" (
  small: [(SmallName, SmallName?); 10],
  pool: [SmallPattern; 5],
  choices: [[Bool; 5]; 3],
) {
  renaming = small_renaming(small)
  fleet = choices[..].map(is_chosen => Listener {
    name: "log",
    patterns: List.filled_by(5, at => at).filter(at => is_chosen[at]).map(at => pool[at].pattern()),
  })

  var counter = Counter.new(renaming.before, renaming.after)
  for listener in fleet {
    var expected = Counts { gained: 0, lost: 0 }
    for id, old_name in renaming.before.names {
      had = gets(listener, old_name)
      has = gets(listener, renaming.after.names[id])
      if has and not had { expected.gained += 1 }
      if had and not has { expected.lost += 1 }
    }

    expect counter.count(listener) == expected
  }
}

test "each topic counts once, however full the last block of bits is" {
  size = each(1, 63, 64, 65, 128, 200)
  before = topics_of(List.filled_by(size, id => "a/{id % 3}/{id}"))
  after = topics_of(List.filled_by(size, id => "a/{id % 2}/{id}"))
  var counter = Counter.new(before, after)
  listener = Listener { name: "log", patterns: set_of(["a/0/+", "+/0/#"]) }

  ids = List.filled_by(size, id => TopicId(id))
  expect counter.count(listener) == Counts {
    gained: ids.count(id => id % 2 == 0 and id % 3 != 0),
    lost: ids.count(id => id % 3 == 0 and id % 2 != 0),
  }

  expect listener.impact(before, after) == Impact {
    gained: ids.filter(id => id % 2 == 0 and id % 3 != 0),
    lost: ids.filter(id => id % 3 == 0 and id % 2 != 0),
  }
}
