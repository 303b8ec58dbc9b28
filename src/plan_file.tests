import ./inputs
import ./model { SmallBroker }
import ./sample_home { home_plan, move, plan_of }

fn compact(text: Str) -> Text { text.words().list().join("") }

test "the file has the renamed topics, the subscriptions that have to change, and the moves" {
  plan = home_plan([move("home/shed", "office/shed"), Move.swap_levels(["home"], 1, 2)])
  expect compact(encode(plan)) == compact("""
    \{
      "names": [
        \{"old": "home/hall/lamp", "new": "home/lamp/hall"},
        \{"old": "home/hall/temp", "new": "home/temp/hall"},
        \{"old": "home/shed/temp", "new": "office/shed/temp"}
      ],
      "replacements": [
        \{"listener": "heating", "old": "home/+/temp", "new": ["home/temp/+", "office/+/temp"]},
        \{"listener": "lights", "old": "home/hall/lamp", "new": ["home/lamp/hall"]},
        \{"listener": "lights", "old": "office/#", "new": ["office/desk/#"]}
      ],
      "moves": [
        \{"type": "move", "branch": ["home", "shed"], "to": ["office", "shed"]},
        \{"type": "swap", "branch": ["home"], "first": 2, "second": 3}
      ]
    }
    """)
}

test "the moves read back, even those of the whole tree or of an empty word" {
  steps = [
    Move.move_branch([""], []),
    Move.move_branch([], ["\"é\\ ", ""]),
    Move.swap_levels([], 0, 2),
  ]
  plan = plan_of("/a\nb", "", steps)
  expect decode_moves(encode(plan), plan.original.topics.names) == steps
}

test "a file that isn't a plan is refused" {
  good = encode(home_plan([move("home", "house"), Move.swap_levels([], 0, 1)]))
  expect decode_moves(each("", "home/hall/temp", `{}`, `{"moves":[]}`), []) fails json.Error { .. }
  expect decode_moves(good.replace(`"house"`, each(`"a/b"`, `"+"`, `"\n"`)), []) fails json.Error {
    ..,
  }

  expect decode_moves(good.replace(`"first": 1`, `"first": 0`), []) fails json.Error { .. }
}

// The file is read without the program's own types, as whoever applies it would read it.
test "the file has what the model says must change, and nothing else" (small: SmallBroker) {
  broker = small.broker()
  text = encode(plan_of(broker.topics_text, broker.subscriptions_text, broker.moves))
  file = json.parse(text)

  var rows = List<(Text, Text)>()
  for row in file.at("names").items() { rows.push((row.at("old").text(), row.at("new").text())) }
  renamed = broker.topics.filter(topic => topic.old_path != topic.new_path)
  expect rows.sorted() == renamed.map(topic => (topic.old_path, topic.new_path)).sorted()

  var replaced = List<(Text, Text)>()
  for row in file.at("replacements").items() {
    old_pattern = row.at("old").text()
    replaced.push((row.at("listener").text(), old_pattern))
    new_patterns = row.at("new").decode<List<Text>>()
    for pattern in new_patterns { expect patterns.parse(pattern) succeeds }
    for topic in broker.topics {
      expect new_patterns.any(pattern => model.matches(pattern, topic.new_path))
        == model.matches(old_pattern, topic.old_path)
    }
  }

  expect replaced.sorted()
    == broker.subscriptions.filter(((_, pattern)) => broker.must_change(pattern)).sorted()

  // Carrying on from the file gives the same file.
  steps = decode_moves(text, inputs.parse_topics(broker.topics_text))
  expect encode(plan_of(broker.topics_text, broker.subscriptions_text, steps)) == text
}
