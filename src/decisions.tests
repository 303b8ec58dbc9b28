// The tests of ties are in ties.tests, which shares the helpers here.
import ./helpers/sample_home { move, plan_of }
import ./helpers/samples { SmallName, SmallPattern, set_of, small_renaming, topics_of }
import ./model { SmallBroker }
import ./plans { Plan }

fn decision_for(pattern: Str, known: [Text], moves: [Move]) -> Decision {
  plan = plan_of(known, [], moves)
  decide(patterns.parse(pattern), moves, true, plan.original.topics, plan.topics)
}

// What becomes of a subscription if its followed set isn't used.
pub fn drafted(pattern: Pattern, before: Topics, after: Topics) -> Decision {
  Subscription.new(pattern, before, after).by_known_topics()
}

// The two lists give the same topics in the same order, under their old and new names.
pub fn drafted_patterns(pattern: Str, before: [Text], after: [Text]) -> Text {
  decision = drafted(patterns.parse(pattern), topics_of(before), topics_of(after))
  set = decision.new_patterns else return copy decision.status.name
  expect decision.status is :must_change
  set.map(each_pattern => each_pattern.spell()).sorted().join(" ")
}

// Settles a tie between a draft and a followed set that the test has made up.
pub fn winner(text: Str, draft: [Pattern], set: [Pattern], plan: Plan) -> List<Pattern> {
  pattern = patterns.parse(text)
  Subscription.new(pattern, plan.original.topics, plan.topics).better_of(draft, set)
}

// Returns the patterns that the listener is left with, as they're written.
pub fn written(decision: Decision, pattern: Str) -> List<Text> {
  set = decision.new_patterns else return [copy pattern]
  set.map(member => member.spell())
}

test "a subscription that still works is left alone, even if its topics were renamed" {
  expect drafted_patterns(
    each("a/+/t", "a/#", "#", "+/+/+"),
    ["a/x/t", "a/y/t", "b"],
    ["a/new/t", "a/y/t", "b"],
  ) == "works"
  expect drafted_patterns("z/#", ["a/x/t", "a/y/t", "b"], ["a/new/t", "a/y/t", "b"]) == "unchecked"
}

test "a subscription that had no topics and would gain one is replaced by nothing" {
  expect drafted_patterns("b/#", ["a/x"], ["b/x"]) == ""
}

test "a topic that moves under $ isn't left to a leading wildcard" {
  expect drafted_patterns("+/t", ["a/t", "b/t"], ["a/t", "$b/t"]) == "$b/t +/t"
}

test "as written out, a draft gives the same topics as before" (
  small: List<(SmallName, SmallName?)>,
  small_pattern: SmallPattern,
) {
  renaming = small_renaming(small)
  pattern = small_pattern.pattern()
  gets = renaming.before.names.map(name => model.matches(pattern.spell(), name.join("/")))
  would_get = renaming.after.names.map(name => model.matches(pattern.spell(), name.join("/")))
  decision = drafted(pattern, renaming.before, renaming.after)
  expect (decision.new_patterns is not none) == (decision.status is :must_change)
  match decision.status {
    :works => expect would_get == gets and gets.has(true)
    :unchecked => expect would_get == gets and not gets.has(true)
    :must_change => {
      set = try decision.new_patterns
      expect would_get != gets
      expect set.all(new_pattern => patterns.parse(new_pattern.spell()) == new_pattern)
      expect gets == renaming.after.names.map(name => {
        set.any(new_pattern => model.matches(new_pattern.spell(), name.join("/")))
      })
    }
  }
}

test "a subscription that must change gets its followed set, or else a draft and a flag" {
  expect decision_for("a/#", ["a/x", "a/y"], [move("a/y", "b/y")])
    == Decision { status: :must_change, new_patterns: set_of(["a/#", "b/y/#"]) }
  expect decision_for("a/+", ["a/x", "b"], [move("b", "a/b")])
    == Decision { status: :must_change, new_patterns: set_of(["a/x"]), flag: :flawed(:inexact) }
  expect decision_for("a/+", ["b"], [move("b", "a/b")])
    == Decision { status: :must_change, new_patterns: [], flag: :flawed(:inexact) }
}

test "a set isn't good if it would lose a known topic whose $ word has come up to the first level" {
  expect decision_for("a/+", ["a/x", "a/$y"], [Move.move_branch(["a"], [])])
    == Decision { status: :must_change, new_patterns: set_of(["$y", "+"]), flag: :flawed(:inexact) }
}

test "one that has known topics and still works is left alone, and flagged if it could miss others" {
  expect decision_for("a/+/t", ["a/x/t", "a/y/h"], [move("a/y", "a/z")])
    == Decision { status: :works }
  expect decision_for("a/+/t", ["a/x/t", "a/y/h"], [move("a/y", "b/y")])
    == Decision { status: :works, flag: :uncovered(patterns.parse("b/y/t")) }
}

test "one that has no known topic gets its followed set, unless it covers that or it isn't good" {
  expect decision_for("c/#", ["a/x"], [move("a", "b")]) == Decision { status: :unchecked }
  expect decision_for("a/y", ["a/x"], [move("a", "b")])
    == Decision { status: :unchecked, new_patterns: set_of(["b/y"]) }
  expect decision_for("a/y", ["a/x", "b/y"], [move("a", "b")])
    == Decision { status: :unchecked, flag: :flawed(:inexact) }
}

test "a set isn't good if the input files couldn't list one of its patterns" {
  decision =
    decision_for(each("a", "a/", "a/ b", "a/$share/#"), ["a/x"], [Move.move_branch(["a"], [])])
  expect decision.status is :unchecked
    and decision.new_patterns is none
    and decision.flag is some(:flawed(:unlistable(_)))
  expect decision_for("a/b /+", ["a/x/y"], [Move.swap_levels(["a"], 1, 2)]).flag
    is some(:flawed(:unlistable(_)))
}

test "nothing covers a set that has had too many patterns, and it isn't good" {
  known = List.filled_by(64, n => "a/{n}/t")
  out = List.filled_by(64, n => move("a/{n}", "b/{n}"))
  expect decision_for("a/+/t", known, out)
    == Decision { status: :must_change, new_patterns: set_of(["b/+/t"]), flag: :too_many_patterns }
  expect decision_for("a/+/t", known, out + [move("b", "a")])
    == Decision { status: :works, flag: :too_many_patterns }
}

test "each subscription is decided as the model has it" (small: SmallBroker) {
  broker = small.broker()
  known = broker.topics.map(topic => copy topic.old_path)
  for (_, pattern) in broker.subscriptions {
    decision = decision_for(pattern, known, broker.moves)
    fate = broker.fate(pattern)
    expect (decision.flag is not none) == (fate is :flagged)
    if fate is :followed(set) {
      expect written(decision, pattern) == set
    } else {
      plan = plan_of(known, [], broker.moves)
      expect Decision { ..decision, flag: none }
        == drafted(patterns.parse(pattern), plan.original.topics, plan.topics)
    }
  }
}
