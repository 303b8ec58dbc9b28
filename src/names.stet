// Topic names, such as home/kitchen/temp, and how they're written.

// A word has none of the characters that mean something to a broker, so it can't change its meaning
// when it's written in a name or a pattern.
pub type Word = Text where not it.has('/') and not has_wildcard(it)

// One word for each level. As in MQTT, a word may be empty, so `/a` has two levels.
pub type Name = List<Word>

pub table BadSpelling | message: Str {
  empty               | "it's empty"
  control_character   | "it has a control character"
  wildcard_in_name    | "a topic's name can't have + or #"
  wildcard_in_word    | "+ and # have to fill a whole level"
  branch_not_last     | "# has to be the last level"
  shared              | "$share/GROUP/ isn't part of a name, so leave it off"
  outer_space         | "it begins or ends with a space, which the input files would drop"
  byte_order_mark     | "it begins with a byte-order mark, which the input files would drop"
  no_pattern          | "expected a listener's name, a space and a pattern"
}

// A broker takes no empty name, and gives $share a meaning of its own. The input files are trimmed,
// so they can't list a name that has a space at either end.
pub spec fn is_usable(name: [[u8]]) -> Bool {
  name.size > 0
    and not (name.size == 1 and name[0] == "")
    and name[0] != "$share"
    and not (name[0].first() is some(first) and first.is_space())
    and not (name[name.size - 1].last() is some(last) and last.is_space())
}

pub spec fn survives_trimming(text: [u8]) -> Bool {
  opaque
  text.size > 0 and text.trim() == text
}

pub proof fn usable_survives_trimming(name: [[u8]]) {
  require is_usable(name)
  claim survives_trimming(name.join("/"))

  edges_of_path(name)
}

proof fn edges_of_path(name: [[u8]]) {
  require name.size > 0

  spec slash = if name.size > 1 { some(u8('/')) } else { none }
  claim name.join("/").first() == (name[0].first() else slash)
  claim name.join("/").last() == (name[name.size - 1].last() else slash)

  if name.size > 1 { edges_of_path(name[..name.size - 1]) }
}

pub fn parse(text: Str) -> Name {
  claim if succeeds { is_usable(result) and result.join("/") == text }

  words = split(text)
  words.map(word => Word.of(word) else fail BadSpelling.wildcard_in_name)
}

pub fn spell(name: [Text]) -> Text { name.join("/") }

// A broker splits a path into the levels that it was written from.
pub proof fn levels_read_back(levels: [[u8]]) {
  require levels.size > 0, every level in levels { not level.has('/') }
  claim levels.join("/").parts('/') == levels

  last = levels.size - 1
  if last > 0 { levels_read_back(levels[..last]) }
}

pub fn spell_word(word: Str) -> Str {
  if word.is_empty() { "(empty)" } else { word }
}

pub fn spell_branch(branch: [Text]) -> Text {
  if branch.is_empty() { "all topics" } else if branch == [""] { "/" } else { spell(branch) }
}

// Splits a name or a pattern into its levels.
pub fn split(text: Str) -> List<Text> {
  claim if succeeds { is_usable(result) and result.join("/") == text }

  if not is_printable(text) { fail BadSpelling.control_character }
  words = text.split('/').map(word => copy word)
  proof parts_rejoin(text, words, "/")
  if shape_problem(words) is some(problem) { fail problem }
  words
}

// Returns what's wrong with a name whose words are each fine by themselves, if anything.
pub fn shape_problem(words: [Text]) -> BadSpelling? {
  claim (result is none) == is_usable(words)

  match words {
    [] | [""] => :empty
    // A broker strips this prefix before it matches. Read as a plain pattern, such a subscription
    // would match nothing, and would seem to survive every move.
    ["$share", ..] => :shared
    [first, ..] if first.bytes.first() is some(byte) and byte.is_space() => :outer_space
    [.., last] if last.bytes.last() is some(byte) and byte.is_space() => :outer_space
    else => none
  }
}

pub const byte_order_mark = "\u{feff}"

pub fn has_wildcard(word: Str) -> Bool { word.has('+') or word.has('#') }

pub fn is_printable(text: Str) -> Bool {
  not text.char_list().any(char => char.is_unsafe_to_print())
}

expect parse("home/living room/°C") == ["home", "living room", "°C"]
expect parse("/a//b/") == ["", "a", "", "b", ""]
expect parse("") fails :empty
expect parse(each(" a/b", "a/b ", "a/ ")) fails :outer_space
expect parse("/ a / b /") == ["", " a ", " b ", ""]
expect parse("a/+") fails :wildcard_in_name
expect parse("a/b#") fails :wildcard_in_name
expect parse("a/\x1b[2J") fails :control_character

test "a name is spelled as it was read" (text: Text) {
  name = parse(text) catch _ { return }
  expect spell(name) == text
}
