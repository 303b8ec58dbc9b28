// Reads the text of the input files.
import ./listeners { Listener }
import ./names { Name }
import ./patterns { Pattern }
import ./topics { are_distinct }

pub data BadLine { number: Int, problem: names.BadSpelling }

// Reads one name from each line. A name that's repeated counts once, since a dump of a broker's
// traffic has a line for every message.
pub fn parse_topics(text: Str) -> List<Name> {
  claim if succeeds {
    are_distinct(result) and every name in result { names.is_usable(name) }
  }

  // The mark can't be seen, so such a topic would seem to be in a branch that it isn't in.
  claim if succeeds {
    every name in result { not name.join("/").starts_with(names.byte_order_mark) }
  }

  var found = Set<Name>()
  for (number, line) in content_lines(text) {
    found.put(names.parse(line) catch problem { fail BadLine { number, problem } })
  }

  found.into_list()
}

// Reads a listener's name and then one of its patterns from each line.
pub fn parse_listeners(text: Str) -> List<Listener> {
  var found = Map<Text, Set<Pattern>>()
  for (number, line) in content_lines(text) {
    (name, pattern) = parse_subscription(line) catch problem { fail BadLine { number, problem } }
    found.get_or_insert(name, Set()).put(pattern)
  }

  found.map((name, set) => Listener { name, patterns: set.keys() })
}

// A pattern may have spaces, so a listener's name can only have them if a tab shows where it ends.
fn parse_subscription(line: Str) -> (Text, Pattern) {
  end = line.find('\t') else line.find(' ') else fail names.BadSpelling.no_pattern
  name = line[..end].trim_chars(" ")
  if not names.is_printable(name) { fail names.BadSpelling.control_character }
  (name, patterns.parse(line[end..].trim()))
}

// Returns the lines that aren't blank or comments, with their numbers.
fn content_lines(text: Str) -> List<(Int, Str)> {
  claim every (_, line) in result { not line.starts_with(names.byte_order_mark) }

  var lines = List<(Int, Str)>()
  for index, whole in text.lines() {
    line = trim_line(whole)
    if not line.is_empty() and not line.starts_with("#") { lines.push((index + 1, line)) }
  }

  lines
}

// Joining files leaves their byte-order marks at the start of any line, perhaps after spaces.
pub fn trim_line(whole: Str) -> Str {
  claim not result.starts_with(names.byte_order_mark)

  var line = whole.trim()
  while line.strip_prefix(names.byte_order_mark) is some(rest) { line = rest.trim_start() }
  line
}
