// Subscription patterns, such as home/+/temp or home/#, and which topics they match.
import ./names { BadSpelling, Word }

pub type Level = word(Word) | plus

// `is_branch` stands for a # after the levels.
pub data Pattern { levels: List<Level>, is_branch: Bool = false }

// What it means for a subscriber to get a topic's messages, as MQTT defines it.
pub spec fn receives(pattern: Pattern, name: [Text]) -> Bool {
  // A # stands for any number of levels, even none.
  (name.size == pattern.levels.size or (pattern.is_branch and name.size > pattern.levels.size))
    and (every at, level in pattern.levels {
      if level is :word(word) { name[at] == word }
    })
    // A topic that begins with $, such as $SYS/uptime, has to be asked for by its first word.
    and if name.size > 0 and name[0].size > 0 and name[0][0] == '$' {
      pattern.levels.size > 0 and pattern.levels[0] is :word(_)
    } else {
      true
    }
}

pub spec fn any_receives(set: [Pattern], name: [Text]) -> Bool {
  any pattern in set { receives(pattern, name) }
}

// The rule of `receives`, for a pattern and a path as they're written, which is how a broker gets
// them.
pub spec fn broker_delivers(pattern: [u8], path: [u8]) -> Bool {
  opaque
  levels = pattern.parts('/')
  words = path.parts('/')
  is_branch = levels.last() == "#"
  fixed = if is_branch { levels.size - 1 } else { levels.size }
  (words.size == fixed or (is_branch and words.size > fixed))
    and (every at in 0..fixed { levels[at] == "+" or levels[at] == words[at] })
    and not (words[0].first() == '$' and (levels[0] == "+" or levels[0] == "#"))
}

pub fn Pattern.matches(self, name: [Text]) -> Bool {
  claim result == receives(self, name)

  if name.size < @levels.size or (name.size > @levels.size and not @is_branch) { return false }
  for at, level in @levels {
    if level is :word(word) and word != name[at] { return false }
  }

  @levels.first() is some(:word(_)) or not is_reserved(name)
}

// Returns true for a topic that no leading wildcard matches.
pub fn is_reserved(name: [Text]) -> Bool { name.first() is some(word) and word.starts_with("$") }

// Returns true if this pattern matches every name that the other could.
pub fn Pattern.covers(self, other: Pattern) -> Bool {
  claim every name: [Word] {
    if result and name.size > 0 and receives(other, name) { receives(self, name) }
  }

  if other.is_reserved() and not @is_reserved() { return false }

  // Every name has a first level, so +/# matches all that # does.
  if @is_branch and @levels is [:plus] { return true }
  if not @is_branch and (other.is_branch or other.levels.size != @levels.size) { return false }
  if other.levels.size < @levels.size { return false }
  for at, level in @levels {
    if level is :word(_) and level != other.levels[at] { return false }
  }

  true
}

// Returns true if the topics that this pattern matches begin with $. Otherwise none of them does.
pub fn Pattern.is_reserved(self) -> Bool {
  @levels.first() is some(:word(word)) and word.starts_with("$")
}

// Returns the pattern that matches this name alone.
pub fn exactly(name: [Word]) -> Pattern {
  claim every other: List<Text> { receives(result, other) == (other == name) }

  Pattern { levels: name.map(word => Level.word(word)) }
}

pub fn parse(text: Str) -> Pattern {
  claim if succeeds { spelling(result) == text }

  var words = names.split(text)
  is_branch = words.last() == "#"
  if is_branch { words.pop() }
  Pattern { levels: words.map(word => parse_level(word)), is_branch }
}

fn parse_level(word: Str) -> Level {
  if word == "+" { return :plus }
  if word == "#" { fail BadSpelling.branch_not_last }
  :word(Word.of(word) else fail BadSpelling.wildcard_in_word)
}

spec fn level_spelling(level: Level) -> [u8] {
  if level is :word(word) { word } else { "+" }
}

spec fn written_levels(pattern: Pattern) -> [[u8]] {
  levels = pattern.levels.map(level => level_spelling(level))
  if pattern.is_branch { levels + ["#"] } else { levels }
}

pub spec fn spelling(pattern: Pattern) -> [u8] {
  opaque
  written_levels(pattern).join("/")
}

// Writing a pattern and a name out doesn't change whether they match.
pub proof fn spelling_keeps_meaning(pattern: Pattern, name: [Word]) {
  require names.is_usable(name)
  claim broker_delivers(spelling(pattern), name.join("/")) == receives(pattern, name)

  names.levels_read_back(name)
  levels = written_levels(pattern)
  if levels.size > 0 {
    names.levels_read_back(levels)
    prove every at, level in pattern.levels {
      levels[at] != "#" and (levels[at] == "+") == (level is :plus)
    }

    prove (levels.last() == "#") == pattern.is_branch
    prove spelling(pattern).parts('/') == levels
  }
}

// Whether the subscriptions file could list this pattern.
pub spec fn is_listable(pattern: Pattern) -> Bool {
  opaque
  names.is_usable(written_levels(pattern))
}

// A pattern can only begin or end with a word if the names that it matches do.
pub proof fn matching_is_listable(pattern: Pattern, name: [Word]) {
  require names.is_usable(name), receives(pattern, name)
  claim is_listable(pattern)
}

pub proof fn listable_survives_trimming(pattern: Pattern) {
  require is_listable(pattern)
  claim names.survives_trimming(spelling(pattern))

  names.usable_survives_trimming(written_levels(pattern))
}

pub fn Pattern.can_be_listed(self) -> Bool {
  claim result == is_listable(self)

  names.shape_problem(@words()) is none
}

pub fn Pattern.spell(self) -> Text {
  claim result == spelling(self)

  names.spell(@words())
}

fn Pattern.words(self) -> List<Text> {
  claim result == written_levels(self)

  var words: List<Text> = @levels.map(level => match level {
    :word(word) => word
    :plus => "+"
  })

  if @is_branch { words.push("#") }
  words
}
