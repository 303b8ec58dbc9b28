import ./model { SmallBroker }

// What may be left at the start of a line when files are joined, some of them blank.
table Debris | text: Str {
  mark       | "\u{feff}"
  space      | " "
  tab        | "\t"
  blank_line | "\r\n"
  comment    | "# more\n"
}

fn joined(text: Str, debris: [[Debris?; 3]]) -> Text {
  var file = ""
  for at, line in text.lines() {
    for piece in debris[at] { file.add(piece?.text else "") }
    file.add("{line}\n")
  }

  file
}

test "lists read the same whichever of their lines begin with byte-order marks" (
  small: SmallBroker,
  debris: [[Debris?; 3]; 9],
) {
  broker = small.broker()
  expect parse_topics(joined(broker.topics_text, debris)) == parse_topics(broker.topics_text)
  expect parse_listeners(joined(broker.subscriptions_text, debris))
    == parse_listeners(broker.subscriptions_text)
}
