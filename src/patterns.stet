// Subscription patterns, such as home/+/temp or home/#, and which topics they match.
import ./names { BadSpelling }

pub type Level = word(Text) | plus

// `is_branch` stands for a # after the levels.
pub data Pattern { levels: List<Level>, is_branch: Bool = false }

// What it means for a subscriber to get a topic's messages, as MQTT defines it.
pub spec fn receives(pattern: Pattern, name: [Text]) -> Bool {
  // A # stands for any number of levels, even none.
  (name.size == pattern.levels.size or (pattern.is_branch and name.size > pattern.levels.size))
    and (every at, level in pattern.levels {
      if level is :word(word) { name[at] == word }
    })
    // A topic that begins with $, such as $SYS/uptime, has to be asked for by its first word.
    and if name.size > 0 and name[0].size > 0 and name[0][0] == '$' {
      pattern.levels.size > 0 and pattern.levels[0] is :word(_)
    } else {
      true
    }
}

pub fn Pattern.matches(self, name: [Text]) -> Bool {
  claim result == receives(self, name)

  if name.size < @levels.size or (name.size > @levels.size and not @is_branch) { return false }
  for at, level in @levels {
    if level is :word(word) and word != name[at] { return false }
  }

  @levels.first() is some(:word(_)) or not is_reserved(name)
}

// Returns true for a topic that no leading wildcard matches.
pub fn is_reserved(name: [Text]) -> Bool { name.first() is some(word) and word.starts_with("$") }

// Returns the pattern that matches this name alone.
pub fn exactly(name: [Text]) -> Pattern {
  claim every other: List<Text> { receives(result, other) == (other == name) }

  Pattern { levels: name.map(word => Level.word(word)) }
}

pub fn parse(text: Str) -> Pattern {
  var words = names.split(text)
  is_branch = words.last() == "#"
  if is_branch { words.pop() }
  Pattern { levels: words.map(word => parse_level(word)), is_branch }
}

fn parse_level(word: Str) -> Level {
  if word == "+" { return :plus }
  if word == "#" { fail BadSpelling.branch_not_last }
  if names.has_wildcard(word) { fail BadSpelling.wildcard_in_word }
  :word(word)
}

pub fn Pattern.spell(self) -> Text {
  var words: List<Text> = @levels.map(level => match level {
    :word(word) => word
    :plus => "+"
  })

  if @is_branch { words.push("#") }
  names.spell(words)
}
