import ./samples { SmallName, SmallPattern, small_topics, topics_of }

test "two topics can't have one name" {
  expect topics_of("a/b a c a/b") fails Collision { first: 0, second: 3, name: ["a", "b"] }
}

test "a pattern's words have to be at the right levels" {
  known = topics_of("a/b b/a a/b/c a")
  expect known.matching(patterns.parse("a/#")) == [0, 2, 3]
  expect known.matching(patterns.parse("+/a")) == [1]
  expect known.matching(patterns.parse("c/#")).is_empty()
}

test "the index finds what a scan finds, once each and in order" (
  small: List<SmallName>,
  small_pattern: SmallPattern,
) {
  known = small_topics(small)
  pattern = small_pattern.pattern()
  expect known.matching(pattern) == known.all_ids.filter(id => pattern.matches(known.names[id]))
}
