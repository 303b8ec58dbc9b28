import ./model { SmallBroker }
import ./sample_home { move, plan_of }

fn decision_for(pattern: Str, known: Str, moves: [Move]) -> Decision {
  plan = plan_of(known, "", moves)
  decide(patterns.parse(pattern), moves, plan.original.topics, plan.topics)
}

fn set_of(text: Str) -> List<Pattern> { text.words().map(word => patterns.parse(word)) }

test "a subscription that must change gets its followed set, or else a draft and a flag" {
  expect decision_for("a/#", "a/x\na/y", [move("a/y", "b/y")])
    == Decision { repair: :replace(set_of("a/# b/y/#")) }
  expect decision_for("a/+", "a/x\nb", [move("b", "a/b")])
    == Decision { repair: :replace(set_of("a/x")), flag: :inexact }
  expect decision_for("a/+", "b", [move("b", "a/b")])
    == Decision { repair: :replace([]), flag: :inexact }
}

test "a set isn't good if it would lose a known topic whose $ word has come up to the first level" {
  expect decision_for("a/+", "a/x\na/$y", [Move.move_branch(["a"], [])])
    == Decision { repair: :replace(set_of("$y +")), flag: :inexact }
}

test "one that has known topics and still works is left alone, and flagged if it could miss others" {
  expect decision_for("a/+/t", "a/x/t\na/y/h", [move("a/y", "a/z")]) == Decision { repair: :keep }
  expect decision_for("a/+/t", "a/x/t\na/y/h", [move("a/y", "b/y")])
    == Decision { repair: :keep, flag: :uncovered(patterns.parse("b/y/t")) }
}

test "one that has no known topic gets its followed set, unless it covers that or it isn't good" {
  expect decision_for("c/#", "a/x", [move("a", "b")]) == Decision { repair: :unchecked }
  expect decision_for("a/y", "a/x", [move("a", "b")]) == Decision { repair: :follow(set_of("b/y")) }
  expect decision_for("a/y", "a/x\nb/y", [move("a", "b")])
    == Decision { repair: :unchecked, flag: :inexact }
}

test "a set isn't good if the input files couldn't list one of its patterns" {
  decision =
    decision_for(each("a", "a/", "a/ b", "a/$share/#"), "a/x", [Move.move_branch(["a"], [])])
  expect decision.repair is :unchecked and decision.flag is some(:unlistable(_))
  expect decision_for("a/b /+", "a/x/y", [Move.swap_levels(["a"], 1, 2)]).flag
    is some(:unlistable(_))
}

test "nothing covers a set that has had too many patterns, and it isn't good" {
  known = List.filled_by(64, n => "a/{n}/t").join("\n")
  out = List.filled_by(64, n => move("a/{n}", "b/{n}"))
  expect decision_for("a/+/t", known, out)
    == Decision { repair: :replace(set_of("b/+/t")), flag: :too_many_patterns }
  expect decision_for("a/+/t", known, out + [move("b", "a")])
    == Decision { repair: :keep, flag: :too_many_patterns }
}

// Returns the patterns that the listener is left with, as they're written.
fn Decision.written(self, pattern: Str) -> List<Text> {
  match @repair {
    :keep | :unchecked => [copy pattern]
    :replace(set) | :follow(set) => set.map(member => member.spell())
  }
}

test "each subscription is decided as the model has it" (small: SmallBroker) {
  broker = small.broker()
  for (_, pattern) in broker.subscriptions {
    decision = decision_for(pattern, broker.topics_text, broker.moves)
    fate = broker.fate(pattern)
    expect (decision.flag is not none) == (fate is :flagged)
    if fate is :followed(set) {
      expect decision.written(pattern) == set
    } else {
      plan = plan_of(broker.topics_text, "", broker.moves)
      expect decision.repair
        == repairs.repair(patterns.parse(pattern), plan.original.topics, plan.topics)
    }
  }
}

test "with following off, a good set with no overlap gives way only to a shorter draft" (
  small: SmallBroker,
) {
  broker = small.broker()
  plan = plan_of(broker.topics_text, broker.subscriptions_text, broker.moves)
  for position, listener in plan.original.listeners {
    for at, pattern in listener.patterns {
      text = pattern.spell()
      drafted = Decision { repair: repairs.repair(pattern, plan.original.topics, plan.topics) }
      decision = plan.outcomes[position].decisions[at]
      if broker.must_change(text)
          and broker.tie_winner(text) is some(set)
          and set.size <= drafted.written(text).size {
        expect decision.written(text) == set and decision.flag is none
      } else {
        expect decision == drafted
      }
    }
  }
}

test "a set that overlaps doesn't win a tie" {
  known = "a/x/x\na/x/y\na/y/y\nb/x/z\nb/y/x"
  plan = plan_of(known, "log +/x/+", [Move.swap_levels(["a"], 1, 2)])
  expect plan.with_following(true).patterns_after(0) == set_of("+/x/+ a/+/x")
  expect plan.patterns_after(0) == set_of("+/x/+ a/y/x")
}

test "a set beats a draft that's too long, and loses any pattern that has no known topic" {
  plan = plan_of("a/x\na/y\na/z", "", [move("a", "b")])
  set = set_of(each("b/+", "b/+ c/+", "b/+ c/+ d/+"))
  expect better_of(
    set_of("b/x b/y b/z"),
    set,
    patterns.parse("a/+"),
    plan.original.topics,
    plan.topics,
  ) == set_of("b/+")
}
