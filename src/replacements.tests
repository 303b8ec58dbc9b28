import ./helpers/samples { set_of, topics_of }

test "bad proposals are dropped, and what they leave out is listed by name" {
  proposals = set_of(["#", "a/+", "c/#"])
  set = make_exact(proposals, [0, 1, 2], topics_of(["a/x", "a/y", "b/x", "b/y"]))
  expect set.map(pattern => pattern.spell()) == ["a/+", "b/x"]
}
