import ./helpers/sample_home { home_plan, move, plan_from_files, plan_of }
import ./helpers/samples { SmallName }
import ./helpers/texts { compact }
import ./inputs
import ./model { SmallBroker }

test "the file has the renamed topics, the subscriptions that have to change, and the moves" {
  plan = home_plan([move("home/shed", "office/shed"), Move.swap_levels(["home"], 1, 2)])
  expect compact(encode(plan)) == compact("""
    \{
      "names": [
        \{"old": "home/hall/lamp", "new": "home/lamp/hall"},
        \{"old": "home/hall/temp", "new": "home/temp/hall"},
        \{"old": "home/shed/temp", "new": "office/shed/temp"}
      ],
      "replacements": [
        \{"listener": "heating", "old": "home/+/temp", "new": ["home/temp/+", "office/shed/temp"]},
        \{"listener": "lights", "old": "home/hall/lamp", "new": ["home/lamp/hall"]},
        \{"listener": "lights", "old": "office/#", "new": ["office/desk/#"]}
      ],
      "moves": [
        \{"type": "move", "branch": ["home", "shed"], "to": ["office", "shed"]},
        \{"type": "swap", "branch": ["home"], "first": 2, "second": 3}
      ]
    }
    """)
}

test "with following on, the file also has the switch and the flagged subscriptions" {
  plan = plan_of(
    ["home/hall/temp", "lab/temp"],
    ["heat home/+/temp", "smoke lab/smoke"],
    [move("lab", "home/lab")],
    is_following: true,
  )
  expect compact(encode(plan)) == compact("""
    \{
      "names": [\{"old": "lab/temp", "new": "home/lab/temp"}],
      "replacements": [
        \{"listener": "heat", "old": "home/+/temp", "new": ["home/hall/temp"]},
        \{"listener": "smoke", "old": "lab/smoke", "new": ["home/lab/smoke"]}
      ],
      "listed_only": [\{"listener": "heat", "old": "home/+/temp"}],
      "moves": [\{"type": "move", "branch": ["lab"], "to": ["home", "lab"]}],
      "follow": true
    }
    """)
}

test "the moves read back, even those of the whole tree or of an empty word" {
  steps = [
    Move.move_branch([""], []),
    Move.move_branch([], ["\"é\\ ", ""]),
    Move.swap_levels([], 0, 1),
  ]
  plan = plan_of(["/a", "b"], [], steps)
  expect decode_choices(encode(plan), plan.original.topics.names) == Choices { moves: steps }
}

test "a file that isn't a plan is refused" {
  good = encode(home_plan([move("home", "house"), Move.swap_levels([], 0, 1)]))
  expect decode_choices(each("", "home/hall/temp", `{}`, `{"moves":[]}`), []) fails json.Error {
    ..,
  }

  expect decode_choices(
    good.replace(`"house"`, each(`"a/b"`, `"+"`, `"\n"`)),
    [],
  ) fails json.Error { .. }

  expect decode_choices(good.replace(`"first": 1`, `"first": 0`), []) fails json.Error { .. }
}

// The file is read without the program's own types, as whoever applies it would read it.
test "the file has what the model says must change, and nothing else" (small: SmallBroker) {
  broker = small.broker()
  is_following = each(false, true)
  text = encode(
    plan_from_files(broker.topics_text, broker.subscriptions_text, broker.moves, is_following)
  )
  file = json.parse(text)

  var rows = List<(Text, Text)>()
  for row in file.at("names").items() { rows.push((row.at("old").text(), row.at("new").text())) }
  renamed = broker.topics.filter(topic => topic.old_path != topic.new_path)
  expect rows.sorted() == renamed.map(topic => (topic.old_path, topic.new_path)).sorted()

  var replaced = List<(Text, Text)>()
  for row in file.at("replacements").items() {
    old_pattern = row.at("old").text()
    replaced.push((row.at("listener").text(), old_pattern))
    new_patterns = row.at("new").decode<List<Text>>()
    for pattern in new_patterns {
      expect_subscription_read_back(row.at("listener").text(), pattern)
    }

    for topic in broker.topics {
      expect new_patterns.any(pattern => model.matches(pattern, topic.new_path))
        == model.matches(old_pattern, topic.old_path)
    }
  }

  expect replaced.sorted()
    == broker.subscriptions
      .filter(((_, pattern)) => {
        broker.must_change(pattern) or (is_following and broker.fate(pattern) is :followed(_))
      })
      .sorted()

  if is_following {
    flagged =
      file.at("listed_only").items().map(row => (row.at("listener").text(), row.at("old").text()))
    expect flagged.sorted()
      == broker.subscriptions.filter(((_, pattern)) => broker.fate(pattern) is :flagged).sorted()
  }

  // Carrying on from the file gives the same file.
  choices = decode_choices(text, inputs.parse_topics(broker.topics_text))
  expect encode(
    plan_from_files(
      broker.topics_text, broker.subscriptions_text, choices.moves, choices.is_following,
    )
  ) == text
}

// Returns the patterns that a listener has in place of this one, or none if it's flagged.
fn unflagged_patterns(file: json.Doc, listener: Str, pattern: Str) -> List<Text>? {
  for row in file.at("listed_only").items() {
    if row.at("listener").text() == listener and row.at("old").text() == pattern { return none }
  }

  for row in file.at("replacements").items() {
    if row.at("listener").text() == listener and row.at("old").text() == pattern {
      return row.at("new").decode<List<Text>>()
    }
  }

  [copy pattern]
}

// This doesn't use the model's followed sets, in case they have the same mistake as the program's.
test "by the file, a subscription that isn't flagged misses no topic that wasn't listed" (
  small: SmallBroker,
  fillings: [SmallName; 4],
) {
  broker = small.broker()
  file = json.parse(
    encode(
      plan_from_files(
        broker.topics_text,
        broker.subscriptions_text,
        broker.moves,
        is_following: true,
      )
    )
  )
  for (listener, pattern) in broker.subscriptions {
    set = unflagged_patterns(file, listener, pattern) else continue
    for filling in fillings {
      path = model.filled(pattern, filling)
      new_path = broker.followed_path(path) else continue
      if model.matches(pattern, path) { expect set.any(member => model.matches(member, new_path)) }
    }
  }
}

// Words that a line of an input file may lose something of, if they're at its edge.
table EdgeWord | text: Str {
  plain        | "a"
  empty        | ""
  space        | " "
  space_before | " a"
  space_after  | "a "
  marked       | "\u{feff}a"
  wide_space   | "\u{a0}"
}

type EdgeMove = lift | into(EdgeWord) | swap(model.Depth, model.Depth)

fn EdgeMove.of(self, branch: [names.Word]) -> Move {
  match self {
    :lift => :move_branch(copy branch, [])
    :into(word) => :move_branch(copy branch, [names.Word(word.text)])
    :swap(first, second) => :swap_levels(copy branch, first, second)
  }
}

fn is_name_read_back(path: Str) -> Bool {
  found = inputs.parse_topics(path) catch _ { return false }
  found.map(name => name.join("/")) == [path]
}

fn expect_subscription_read_back(listener: Str, pattern: Str) {
  found = inputs.parse_listeners("{listener}\t{pattern}")
  expect found.map(one => (one.name, one.patterns.map(read_back => read_back.spell())))
    == [(copy listener, [copy pattern])]
}

// Returns true if a move renames each topic to a path of its own that a topics file can list.
fn is_harmless(step: Move, known: [Name]) -> Bool {
  paths = known.map(name => step.rename(name).join("/"))
  Set.of(paths).size == paths.size and paths.all(path => is_name_read_back(path))
}

test "whatever moves are tried, each saved name and pattern is read back from the input files" (
  middles: [[EdgeWord; 2]; 3],
  steps: [(model.Depth, EdgeMove); 4],
) {
  known = middles[..].map(words => "t/{words[0].text}/{words[1].text}/x") + ["t/a"]
  subscribed = known.map(path => "log {path}") + ["my log\t#", "log t/#", "log t/+/+/x", "log +/a"]
  unlisted: List<Text> = ["log t", "log t/+", "log t/ u/#", "log t/u /+/+", "log t/$share/+"]
  var plan = plan_of(known, subscribed + unlisted, is_following: each(false, true))
  for (depth, change) in steps {
    step = change.of(plan.topics.names[0].first_items(depth))
    was_harmless = is_harmless(step, plan.topics.names)
    plan = plan.with_move(step) catch _ {
      expect not was_harmless
      continue
    }

    file = json.parse(encode(plan))
    for row in file.at("names").items() {
      expect is_name_read_back(row.at("old").text()) and is_name_read_back(row.at("new").text())
    }

    for row in file.at("replacements").items() {
      for pattern in [row.at("old").text()] + row.at("new").decode<List<Text>>() {
        expect_subscription_read_back(row.at("listener").text(), pattern)
      }
    }
  }
}
