import ./helpers/sample_home { move }
import ./helpers/samples { SmallName, small_topics, topics_of }

fn after(change: Move, known: [Text]) -> List<Text> {
  change.apply(topics_of(known)).names.map(name => names.spell(name))
}

test "a branch moves with all that's below it, and nothing else does" {
  expect after(move("a/b", "x"), ["a", "a/b", "a/b/c", "a/bc", "b/a/b"])
    == ["a", "x", "x/c", "a/bc", "b/a/b"]
}

test "a branch can merge with another, go below itself, or give up its own level" {
  expect after(move("a", "b"), ["a/x", "b/y"]) == ["b/x", "b/y"]
  expect after(move("a", "a/a"), ["a/x", "a/a/x"]) == ["a/a/x", "a/a/a/x"]
  expect after(move("a", ""), ["a/x", "b/y"]) == ["x", "b/y"]
  expect after(move("", "top"), ["a/x", "b"]) == ["top/a/x", "top/b"]
}

test "a swap leaves out other branches, and topics that are too short" {
  expect after(:swap_levels(["a"], 1, 2), ["a/b/c/d", "a/b/c", "a/b", "x/b/c"])
    == ["a/c/b/d", "a/c/b", "a/b", "x/b/c"]
  expect after(:swap_levels([], 0, 1), ["a/b", "b/a"]) == ["b/a", "a/b"]
}

test "a move onto a topic that stays is refused" {
  expect after(move("a", "b"), ["c", "a/x", "b/x"]) fails :same_path(
    ["a", "x"],
    ["b", "x"],
    ["b", "x"],
  )

  expect after(:swap_levels(["a"], 0, 1), ["a/b", "b/a"]) fails :same_path(_, _, _)
}

test "a move that leaves a topic with no usable name is refused" {
  known: List<Text> = each(["a/x", "a"], ["a/"])
  expect after(move("a", ""), known) fails :bad_name(_, :empty)
  expect after(:swap_levels([], 0, 1), ["a/$share"]) fails :bad_name(["a", "$share"], :shared)
}

test "no move makes a name that begins with a byte-order mark" {
  expect after(move("a", ""), ["a/\u{feff}b"]) fails :bad_name(_, :byte_order_mark)
  expect after(move("a", "\u{feff}z"), ["a/b"]) fails :bad_name(_, :byte_order_mark)
}

test "nothing can be named $share, whose branch would be drafted as a shared subscription" {
  expect names.parse("$share") fails :shared
  expect after(move("a", ""), ["a/$share"]) fails :bad_name(["a", "$share"], :shared)
}

test "a swap of all topics may put a topic under $, and from then on leaves it there" {
  swap = Move.swap_levels([], 0, 1)
  expect after(swap, ["a/$b", "c/d"]) == ["$b/a", "d/c"]
    and after(swap, ["$b/a", "d/c"]) == ["$b/a", "c/d"]
  expect after(swap, ["a/$b", "$b/a"]) fails :same_path(_, _, ["$b", "a"])
  expect after(:swap_levels(["$b"], 1, 2), ["$b/x/y"]) == ["$b/y/x"]
}

test "swapping the same levels twice changes nothing, but for what the first swap put under $" (
  small: List<SmallName>,
) {
  before = small_topics(small)
  swap = Move.swap_levels([], each(0, 1), each(2, 3))
  once = swap.apply(before) catch refusal {
    // Only a topic that stays under $ can be in the way.
    expect refusal is :same_path(_, _, ["$s", ..])
    return
  }

  for id, name in swap.apply(once).names {
    expect name == if once.names[id][0] == "$s" { once.names[id] } else { before.names[id] }
  }
}
