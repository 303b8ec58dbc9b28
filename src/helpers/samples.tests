// Small trees and patterns for generated tests. They use few words, so that they often overlap.
import ../names { Name }
import ../patterns { Level, Pattern }
import ../topics { Topics }

pub table Word | text: Str {
  a            | "a"
  b            | "b"
  c            | "c"
  empty        | ""
  reserved     | "$s"
}

pub data SmallName { first: Word, second: Word?, third: Word?, fourth: Word? }

// A level that's none is a +.
pub data SmallPattern { levels: [Word?; 4], size: PatternSize, is_branch: Bool }
  where size > 0 or is_branch

pub type PatternSize = Int where 0 <= it <= 4

pub fn SmallName.name(self) -> Name {
  words: List<Word?> = [@first, @second, @third, @fourth]
  words.filter_map(word => word).map(word => copy word.text)
}

pub fn SmallPattern.pattern(self) -> Pattern {
  levels = @levels[..@size].map(word => {
    if word is some(known) { Level.word(known.text) } else { Level.plus }
  })

  Pattern { levels, is_branch: @is_branch }
}

pub fn SmallPattern.text(self) -> Text {
  var levels = @levels[..@size].map(word => word?.text else "+")
  if @is_branch { levels.push("#") }
  levels.join("/")
}

// Leaves out repeats, and the one name that would be written as nothing, as loading a file does.
pub fn small_topics(small: [SmallName]) -> Topics {
  Topics.new(Set.of(small.map(each_name => each_name.name()).filter(name => name != [""])).keys())
}

pub fn topics_of(paths: [Text]) -> Topics { Topics.new(paths.map(path => names.parse(path))) }

pub fn set_of(written: [Text]) -> List<Pattern> { written.map(text => patterns.parse(text)) }

// The topics before and after a renaming that may be any at all, and not just a move's.
pub data Renaming { before: Topics, after: Topics }

// A topic whose new name is none keeps its old one. Those that would collide are left out.
pub fn small_renaming(small: [(SmallName, SmallName?)]) -> Renaming {
  var old_names = List<Name>(), new_names = List<Name>()
  for (from, to) in small {
    (old_name, new_name) = (from.name(), (to else from).name())
    if old_names.has(old_name) or new_names.has(new_name) { continue }
    if old_name == [""] or new_name == [""] { continue }
    old_names.push(old_name)
    new_names.push(new_name)
  }

  Renaming { before: Topics.new(old_names), after: Topics.new(new_names) }
}
