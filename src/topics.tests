import ./helpers/samples { SmallName, SmallPattern, set_of, small_topics, topics_of }

test "two topics can't have one name" {
  expect topics_of(["a/b", "a", "c", "a/b"]) fails Collision {
    first: 0,
    second: 3,
    name: ["a", "b"],
  }
}

test "a pattern's words have to be at the right levels" {
  known = topics_of(["a/b", "b/a", "a/b/c", "a"])
  expect known.matching(patterns.parse("a/#")) == [0, 2, 3]
  expect known.matching(patterns.parse("+/a")) == [1]
  expect known.matching(patterns.parse("c/#")).is_empty()
}

test "a topic counts once toward an overlap, however many patterns match it" {
  set = set_of(["a/#", "+/b", "a/+", "z"])
  expect topics_of(["a/b", "a/c", "a", "c/b"]).reach(set)
    == Reach { topic_counts: [3, 2, 2, 0], overlap_count: 2 }
}

test "the index finds what a scan finds, once each and in order" (
  small: List<SmallName>,
  small_pattern: SmallPattern,
) {
  known = small_topics(small)
  pattern = small_pattern.pattern()
  expect known.matching(pattern) == known.all_ids.filter(id => pattern.matches(known.names[id]))
}
