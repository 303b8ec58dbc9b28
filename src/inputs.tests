import ./model { SmallBroker }

test "blank lines, comments, repeats and a byte-order mark are skipped" {
  expect parse_topics("\u{feff}a/b\r\n\n# lights\n  c \na/b") == [["a", "b"], ["c"]]
  expect parse_topics("").is_empty()
}

test "a bad topic is reported with its line" {
  expect parse_topics("a\n\nb/+") fails BadLine { number: 3, problem: :wildcard_in_name }
}

test "a listener's lines are gathered, and a pattern may have spaces" {
  found = parse_listeners("log #\nfan\t a/living room/+\nlog $SYS/#\nlog #")
  expect found.map(listener => listener.name) == ["log", "fan"]
  expect found[0].patterns.map(pattern => pattern.spell()) == ["#", "$SYS/#"]
  expect found[1].patterns.map(pattern => pattern.spell()) == ["a/living room/+"]
}

test "a listener's name is all that comes before a tab, but a tab around the line doesn't count" {
  found = parse_listeners(" Home  Assistant \t\ta b\n\tHome Assistant c\t")
  expect found.map(listener => listener.name) == ["Home  Assistant", "Home"]
  expect found.map(listener => listener.patterns[0].spell()) == ["a b", "Assistant c"]
}

test "a bad subscription is reported with its line" {
  expect parse_listeners("log #\na/b") fails BadLine { number: 2, problem: :no_pattern }
  expect parse_listeners("log #/a") fails BadLine { number: 1, problem: :branch_not_last }
  expect parse_listeners("l\x1bg a") fails BadLine { number: 1, problem: :control_character }
}

// What may be left at the start of a line when files are joined, some of them blank.
table Debris | text: Str {
  mark       | "\u{feff}"
  space      | " "
  tab        | "\t"
  blank_line | "\r\n"
  comment    | "# more\n"
}

fn joined(text: Str, debris: [[Debris?; 3]]) -> Text {
  var file = ""
  for at, line in text.lines() {
    for piece in debris[at] { file.add(piece?.text else "") }
    file.add("{line}\n")
  }

  file
}

test "lists read the same whichever of their lines begin with byte-order marks" (
  small: SmallBroker,
  debris: [[Debris?; 3]; 9],
) {
  broker = small.broker()
  expect parse_topics(joined(broker.topics_text, debris)) == parse_topics(broker.topics_text)
  expect parse_listeners(joined(broker.subscriptions_text, debris))
    == parse_listeners(broker.subscriptions_text)
}
