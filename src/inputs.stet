// Reads the text of the input files.
import ./names { Name }

pub data BadLine { number: Int, problem: names.BadSpelling }

// Reads one name from each line. A name that's repeated counts once, since a dump of a broker's
// traffic has a line for every message.
pub fn parse_topics(text: Str) -> List<Name> {
  var found = Set<Name>()
  for (number, line) in content_lines(text) {
    found.put(names.parse(line) catch problem { fail BadLine { number, problem } })
  }

  found.into_list()
}

// Returns the lines that aren't blank or comments, with their numbers.
fn content_lines(text: Str) -> List<(Int, Str)> {
  var lines = List<(Int, Str)>()
  for index, whole in text.trim_prefix("\u{feff}").lines() {
    line = whole.trim()
    if not line.is_empty() and not line.starts_with("#") { lines.push((index + 1, line)) }
  }

  lines
}

test "blank lines, comments, repeats and a byte-order mark are skipped" {
  expect parse_topics("\u{feff}a/b\r\n\n# lights\n  c \na/b") == [["a", "b"], ["c"]]
  expect parse_topics("").is_empty()
}

test "a bad topic is reported with its line" {
  expect parse_topics("a\n\nb/+") fails BadLine { number: 3, problem: :wildcard_in_name }
}
