// Which of several exact sets a subscription gets with following off.
import ./decisions { drafted, drafted_patterns, winner, written }
import ./helpers/sample_home { move, plan_from_files, plan_of }
import ./helpers/samples { set_of }
import ./model { SmallBroker }
import ./moves { Move }
import ./new_lists
import ./plan_file

// Returns the patterns that each listener will have, with following off.
fn patterns_of(known: [Text], subscribed: [Text], steps: [Move]) -> List<Text> {
  plan = plan_of(known, subscribed, steps)
  expect plan.outcomes.all(outcome => outcome.flagged_count() == 0)
  List.filled_by(plan.outcomes.size, position => {
    plan.patterns_after(position).map(pattern => pattern.spell()).join(" ")
  })
}

test "a followed set wins over a draft of its own size, but not over a shorter one" {
  expect patterns_of(
    ["floor/1/temp", "floor/2/temp", "lab/1/temp"],
    ["x floor/+/temp"],
    [move("floor/2", "annex/2")],
  ) == ["annex/2/temp floor/+/temp"]
  expect patterns_of(
    ["home/hall/temp", "home/shed/temp"],
    ["heat home/+/temp"],
    [move("home/shed", "garden/shed")],
  ) == ["+/+/temp"]
}

test "a rename keeps a wildcard that stands for just one known word" {
  expect patterns_of(
    ["floor/1/room/1/temp", "floor/2/room/1/temp", "floor/2/room/2/temp"],
    ["x floor/1/room/+/temp", "y floor/2/room/+/temp"],
    [move("floor", "level")],
  ) == ["level/1/room/+/temp", "level/2/room/+/temp"]
  expect patterns_of(
    ["home/hall/lamp", "home/shed/temp"],
    ["x home/+/lamp"],
    [move("home/hall", "home/lobby"), move("home", "house")],
  ) == ["house/+/lamp"]
}

test "a rename makes no wildcard of a word in the new path, in whatever order the topics come" {
  var left: List<Text> = ["sensors/1/temp", "sensors/2/temp", "sensors/3/temp", "office/lamp"]
  known = [each(0..4), each(0..3), each(0..2), 0].map(at => left.remove(at))
  expect patterns_of(known, ["x sensors/+/temp", "y sensors/#"], [move("sensors", "site/1")])
    == ["site/1/+/temp", "site/1/#"]
}

test "a rename makes no wildcard of a word that's also deeper in the tree" {
  expect patterns_of(
    ["zigbee/lights/hall", "zigbee/plugs/tv"],
    ["x zigbee/#"],
    [move("zigbee", "lights")],
  ) == ["lights/#"]
  expect patterns_of(
    ["old/home/temp", "old/shed/temp", "old/home/lamp", "other/x/y"],
    ["x old/+/temp"],
    [move("old", "home")],
  ) == ["home/+/temp"]
}

test "the saved plan and the export both keep a wildcard through a rename" {
  steps = [move("home/hall", "home/lobby"), move("home", "house")]
  plan = plan_of(["home/hall/lamp", "home/shed/temp"], ["x home/+/lamp"], steps)
  expect plan_file.encode(plan).contains(`"house/+/lamp"`)
  expect new_lists.subscriptions_text(plan) == "x\thouse/+/lamp\n"
}

test "a set that overlaps doesn't win a tie" {
  known: List<Text> = ["a/x/x", "a/x/y", "a/y/y", "b/x/z", "b/y/x"]
  plan = plan_of(known, ["log +/x/+"], [Move.swap_levels(["a"], 1, 2)])
  expect plan.with_following(true).patterns_after(0) == set_of(["+/x/+", "a/+/x"])
  expect plan.patterns_after(0) == set_of(["+/x/+", "a/y/x"])
}

test "a set beats a draft that's too long, and loses any pattern that has no known topic" {
  plan = plan_of(["a/x", "a/y", "a/z"], [], [move("a", "b")])
  set = set_of(["b/+", "c/+", "d/+"]).first_items(each(1, 2, 3))
  expect winner("a/+", set_of(["b/x", "b/y", "b/z"]), set, plan) == set_of(["b/+"])
}

test "with following off, a good set with no overlap gives way only to a shorter draft" (
  small: SmallBroker,
) {
  broker = small.broker()
  plan = plan_from_files(broker.topics_text, broker.subscriptions_text, broker.moves)
  for position, listener in plan.original.listeners {
    for at, pattern in listener.patterns {
      text = pattern.spell()
      draft = drafted(pattern, plan.original.topics, plan.topics)
      decision = plan.outcomes[position].decisions[at]
      if broker.must_change(text)
          and broker.tie_winner(text) is some(set)
          and set.size <= written(draft, text).size {
        expect written(decision, text) == set and decision.flag is none
      } else {
        expect decision == draft
      }
    }
  }
}

test "a replacement keeps the wildcards that its author chose" {
  expect drafted_patterns("a/x/t", ["a/x/t"], ["b/x/t"]) == "b/x/t"
  expect drafted_patterns("a/+/t", ["a/x/t"], ["b/x/t"]) == "b/+/t"
  expect drafted_patterns("a/#", ["a/x/t"], ["b/x/t"]) == "b/#"
  expect drafted_patterns("a/+/#", ["a/x/t", "a"], ["b/x/t", "b"]) == "b/+/#"
  expect drafted_patterns("a/+/t", ["a/x/t", "a/y/t", "a/x/h"], ["a/t/x", "a/t/y", "a/h/x"])
    == "a/t/+"
  expect drafted_patterns("a/x/#", ["a/x/t", "a/x/h", "a/y/t"], ["a/t/x", "a/h/x", "a/t/y"])
    == "a/+/x/#"
}
