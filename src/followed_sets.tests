import ./helpers/sample_home { move }
import ./model { SmallBroker }

fn followed(pattern: Str, moves: [Move]) -> List<Text>? {
  set = try follow(patterns.parse(pattern), moves)
  set.map(member => member.spell())
}

test "a pattern's part within the branch is renamed, and it stays unless that's all of it" {
  steps = [move("home/shed", "garden/shed")]
  expect followed("home/shed/#", steps) == ["garden/shed/#"]
  expect followed("home/+/temp", steps) == ["garden/shed/temp", "home/+/temp"]
  expect followed("home/#", steps) == ["garden/shed/#", "home/#"]
  outside = each("home", "+", "home/hall/#", "yard/+/temp")
  expect followed(outside, steps) == [outside]
}

test "a pattern that another covers is dropped" {
  expect followed("#", [move("a", "b")]) == ["#"]
  expect followed("+/x", [move("a", "b/c"), move("b/c", "a")]) == ["+/x"]
  expect followed("+/+", [move("a", "b/c"), move("b/c", "a")]) == ["+/+", "a"]
  expect followed("a/#", [move("a/b", "c"), Move.move_branch(["c"], [])]) == ["#"]
  expect followed("+/#", [Move.move_branch(["a"], [])]) == ["+/#"]
}

test "all topics leaves out the broker's own, and a leading wildcard doesn't reach them" {
  expect followed("$SYS/#", [Move.move_branch([], ["site"])]) == ["$SYS/#"]
  expect followed("+/t", [Move.move_branch([], ["site"])]) == ["site/+/t"]
  expect followed("+/t", [move("$SYS", "a/b")]) == ["+/t"]
  expect followed("#", [move("a", "$a")]) == ["#", "$a/#"]
}

test "a swap spells out a # only if the other level is a plain word" {
  steps = [Move.swap_levels(["a"], 1, 3)]
  expect followed("a/b/+/c", steps) == ["a/c/+/b"]
  expect followed("a/b/#", steps) == ["a/+/+/b/#", "a/b", "a/b/+"]
  expect followed("+/b/#", steps) == ["+/b/#", "a/+/+/b/#"]
  same = each("a/#", "a/+/c/#", "a/b/c")
  expect followed(same, steps) == [same]
}

test "a set may have 64 patterns, and one that has had more isn't mended by moving back" {
  out = List.filled_by(64, n => move("a/{n}", "b/{n}"))
  expect followed("a/+", out[..63])?.size == 64
  expect followed("a/+", out) is none
  expect followed("a/+", out[..63] + [move("b", "a")]) == ["a/+"]
  expect followed("a/+", out + [move("b", "a")]) is none
}

test "each followed set is the model's" (small: SmallBroker) {
  broker = small.broker()
  for (_, pattern) in broker.subscriptions {
    expected = broker.followed_set(pattern) else panic("so few moves make no large set")
    expect followed(pattern, broker.moves) == expected.map(levels => levels.join("/")).sorted()
  }
}
