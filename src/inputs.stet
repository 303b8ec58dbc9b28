// Reads the text of the input files.
import ./listeners { Listener }
import ./names { Name }
import ./patterns { Pattern }
import ./topics { are_distinct }

pub data BadLine { number: Int, problem: names.BadSpelling }

// Reads one name from each line. A name that's repeated counts once, since a dump of a broker's
// traffic has a line for every message.
pub fn parse_topics(text: Str) -> List<Name> {
  claim if succeeds {
    are_distinct(result) and every name in result { names.is_usable(name) }
  }

  // The mark can't be seen, so such a topic would seem to be in a branch that it isn't in.
  claim if succeeds {
    every name in result { not name.join("/").starts_with(names.byte_order_mark) }
  }

  var found = Set<Name>()
  for (number, line) in content_lines(text) {
    found.put(names.parse(line) catch problem { fail BadLine { number, problem } })
  }

  found.into_list()
}

// Reads a listener's name and then one of its patterns from each line.
pub fn parse_listeners(text: Str) -> List<Listener> {
  var found = Map<Text, Set<Pattern>>()
  for (number, line) in content_lines(text) {
    (name, pattern) = parse_subscription(line) catch problem { fail BadLine { number, problem } }
    found.get_or_insert(name, Set()).put(pattern)
  }

  found.map((name, set) => Listener { name, patterns: set.keys() })
}

// A pattern may have spaces, so a listener's name can only have them if a tab shows where it ends.
fn parse_subscription(line: Str) -> (Text, Pattern) {
  end = line.find('\t') else line.find(' ') else fail names.BadSpelling.no_pattern
  name = line[..end].trim_chars(" ")
  if not names.is_printable(name) { fail names.BadSpelling.control_character }
  (name, patterns.parse(line[end..].trim()))
}

// Returns the lines that aren't blank or comments, with their numbers.
fn content_lines(text: Str) -> List<(Int, Str)> {
  claim every (_, line) in result { not line.starts_with(names.byte_order_mark) }

  var lines = List<(Int, Str)>()
  for index, whole in text.lines() {
    line = trim_line(whole)
    if not line.is_empty() and not line.starts_with("#") { lines.push((index + 1, line)) }
  }

  lines
}

// Joining files leaves their byte-order marks at the start of any line, perhaps after spaces.
pub fn trim_line(whole: Str) -> Str {
  claim not result.starts_with(names.byte_order_mark)

  var line = whole.trim()
  while line.strip_prefix(names.byte_order_mark) is some(rest) { line = rest.trim_start() }
  line
}

test "blank lines, comments, repeats and a byte-order mark are skipped" {
  expect parse_topics("\u{feff}a/b\r\n\n# lights\n  c \na/b") == [["a", "b"], ["c"]]
  expect parse_topics("").is_empty()
}

test "a bad topic is reported with its line" {
  expect parse_topics("a\n\nb/+") fails BadLine { number: 3, problem: :wildcard_in_name }
}

test "a listener's lines are gathered, and a pattern may have spaces" {
  found = parse_listeners("log #\nfan\t a/living room/+\nlog $SYS/#\nlog #")
  expect found.map(listener => listener.name) == ["log", "fan"]
  expect found[0].patterns.map(pattern => pattern.spell()) == ["#", "$SYS/#"]
  expect found[1].patterns.map(pattern => pattern.spell()) == ["a/living room/+"]
}

test "a listener's name is all that comes before a tab, but a tab around the line doesn't count" {
  found = parse_listeners(" Home  Assistant \t\ta b\n\tHome Assistant c\t")
  expect found.map(listener => listener.name) == ["Home  Assistant", "Home"]
  expect found.map(listener => listener.patterns[0].spell()) == ["a b", "Assistant c"]
}

test "a bad subscription is reported with its line" {
  expect parse_listeners("log #\na/b") fails BadLine { number: 2, problem: :no_pattern }
  expect parse_listeners("log #/a") fails BadLine { number: 1, problem: :branch_not_last }
  expect parse_listeners("l\x1bg a") fails BadLine { number: 1, problem: :control_character }
}
