import ./helpers/samples { set_of, topics_of }

// Returns the ids of the topics that are gained, and of those that are lost.
fn changes(subscribed: [Text], before: [Text], after: [Text]) -> (List<TopicId>, List<TopicId>) {
  listener = Listener { name: "log", patterns: set_of(subscribed) }

  impact = listener.impact(topics_of(before), topics_of(after))
  (impact.gained.keys(), impact.lost.keys())
}

test "a listener gains what moves into its patterns, and loses what moves out" {
  expect changes(["a/#"], ["a/x", "a/y", "b/z"], ["a/x", "b/y", "a/z"]) == ([2], [1])
}

test "a topic that moves between a listener's subscriptions is neither gained nor lost" {
  expect changes(["a/#", "b/#"], ["a/x", "b/y"], ["b/x", "b/y"]) == ([], [])
}

test "a different topic under the same name is a gain and a loss" {
  expect changes(["a/b"], ["a/b", "b/a"], ["b/a", "a/b"]) == ([1], [0])
}
