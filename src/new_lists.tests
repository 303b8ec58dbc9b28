import json
import ./helpers/sample_home { move, plan_from_files, plan_of }
import ./inputs
import ./model { Broker, SmallBroker }
import ./moves { Move }
import ./patterns { Pattern }
import ./plan_file

test "a pattern that's both removed and added is kept" {
  plan =
    plan_of(["d/1/2", "d/2/1"], ["x d/1/2", "x d/2/1", "y d/1/2"], [Move.swap_levels(["d"], 1, 2)])
  expect subscriptions_text(plan) == "x\td/1/2\nx\td/2/1\ny\td/2/1\n"
}

test "a subscription that's replaced by no patterns gives no line" {
  plan = plan_of(["a/x"], ["spy b/#"], [move("a", "b")])
  expect topics_text(plan) == "b/x\n" and subscriptions_text(plan) == ""
}

test "lines are sorted by their bytes and not by their levels, and comments are dropped" {
  plan = plan_of(
    ["# mine", "é", "a/b", "a-b", "a b", "Z", "a"],
    ["# mine", "fan club\ta", "fan z", "fan #", "Fan a"],
  )
  expect topics_text(plan) == "Z\na\na b\na-b\na/b\né\n"
  expect subscriptions_text(plan) == "Fan\ta\nfan\t#\nfan\tz\nfan club\ta\n"
}

test "no line begins with a byte-order mark, but one inside a line is kept" {
  plan = plan_of(["a/\u{feff}c", "\u{feff}b"], ["spy \u{feff}b", "\u{feff}log #"])
  expect topics_text(plan) == "a/\u{feff}c\nb\n"
  expect subscriptions_text(plan) == "log\t#\nspy\t\u{feff}b\n"
}

// Does what the owner did by hand: takes out the saved plan's old patterns, and adds its new ones.
fn edited_by_hand(broker: Broker, file: Str) -> List<Text> {
  var lines = Set.of(broker.subscriptions.map(((name, pattern)) => "{name}\t{pattern}"))
  saved = json.parse(file)
  for row in saved.at("replacements").items() {
    _ = lines.swap_remove("{row.at("listener").text()}\t{row.at("old").text()}")
  }

  for row in saved.at("replacements").items() {
    for pattern in row.at("new").items() {
      lines.add("{row.at("listener").text()}\t{pattern.text()}")
    }
  }

  lines.keys()
}

fn as_file(lines: [Text]) -> Text { lines.sorted().map(line => line + "\n").join("") }

test "the lists are the old ones with the saved plan applied, and nobody gains or loses a topic" (
  small: SmallBroker,
  is_following: Bool,
) {
  broker = small.broker()
  plan = plan_from_files(broker.topics_text, broker.subscriptions_text, broker.moves, is_following)
  expect topics_text(plan) == as_file(broker.topics.map(topic => copy topic.new_path))
  text = subscriptions_text(plan)
  expect text == as_file(edited_by_hand(broker, plan_file.encode(plan)))

  for (name, _) in broker.subscriptions {
    own = text.lines().filter_map(line => line.strip_prefix("{name}\t"))
    for topic in broker.topics {
      expect own.any(pattern => model.matches(pattern, topic.new_path))
        == broker.gets(name, topic.old_path)
    }
  }

  expect_read_back(plan)
}

fn expect_read_back(plan: Plan) {
  expect Set.of(inputs.parse_topics(topics_text(plan))) == Set.of(plan.topics.names)
  var expected = Map<Text, Set<Pattern>>()
  for position, listener in plan.original.listeners {
    after = plan.patterns_after(position)
    if not after.is_empty() { expected[listener.name] = Set.of(after) }
  }

  found = inputs.parse_listeners(subscriptions_text(plan))
  expect Map.of(found, listener => (copy listener.name, Set.of(listener.patterns))) == expected
}

// What the readers treat specially, and what sorts before and after a byte-order mark.
table Piece      | text: Str {
  mark           | "\u{feff}"
  space          | " "
  no_break_space | "\u{a0}"
  tab            | "\t"
  hash           | "#"
  slash          | "/"
  letter         | "a"
  face           | "😀"
}

fn spelled(pieces: [Piece?]) -> Text { pieces.map(piece => piece?.text else "").join("") }

test "whatever the input files can list is read back from the new ones" (
  lines: [([Piece?; 3], [Piece?; 3]); 4],
) {
  var known = "", subscribed = ""
  for (first, second) in lines {
    (topic, subscription) = ("\n{spelled(first)}", "\n{spelled(first)} {spelled(second)}")
    if (inputs.parse_topics(topic).size catch _ { 0 }) > 0 { known.add(topic) }
    if (inputs.parse_listeners(subscription).size catch _ { 0 }) > 0 {
      subscribed.add(subscription)
    }
  }

  expect_read_back(plan_from_files(known, subscribed))
}
