// A slow, plain version of the rules, on text. It calls none of the program's code.
import ./helpers/samples { SmallName, SmallPattern }
import ./moves { Move }
import ./names

// MQTT's rule.
pub fn matches(pattern: Str, path: Str) -> Bool {
  if path.starts_with("$") and (pattern.starts_with("+") or pattern.starts_with("#")) {
    return false
  }

  matches_levels(pattern.split('/').list(), path.split('/').list())
}

fn matches_levels(pattern: [Str], name: [Str]) -> Bool {
  level = pattern.first() else return name.is_empty()
  if level == "#" { return true }
  word = name.first() else return false
  (level == "+" or level == word) and matches_levels(pattern[1..], name[1..])
}

// Tries the names that have a word of their own for each wildcard, down to below both patterns.
pub fn covers(wide: Str, narrow: Str) -> Bool {
  var name = narrow.replace("+", "other").replace("#", "other")
  if not narrow.ends_with("#") { return matches(wide, name) }
  if narrow != "#" and not matches(wide, name.trim_suffix("/other")) { return false }
  for _ in wide.split('/') {
    if not matches(wide, name) { return false }
    name.add("/other")
  }

  matches(wide, name)
}

// Writes each word with a slash after it, so that a branch is a prefix of its topics.
fn closed(words: [Text]) -> Text { words.map(word => "{word}/").join("") }

fn renamed(path: Str, move: Move) -> Text {
  is_of_all_topics = move is :move_branch([], _) | :swap_levels([], _, _)
  if is_of_all_topics and path.starts_with("$") { return copy path }
  match move {
    :move_branch(from, to) => {
      whole = "{path}/"
      rest = whole.strip_prefix(closed(from)) else return copy path
      copy "{closed(to)}{rest}".trim_suffix("/")
    }
    :swap_levels(branch, first, second) => {
      var words = path.split('/').list()
      if "{path}/".starts_with(closed(branch)) and max(first, second) < words.size {
        words.swap(first, second)
      }

      words.join("/")
    }
  }
}

pub data Topic { old_path: Text, new_path: Text }

pub data Broker {
  topics: List<Topic>,
  // A listener's name, and one of its patterns.
  subscriptions: List<(Text, Text)>,
  moves: List<Move> = [],
  topics_text: Text,
  subscriptions_text: Text,
}

// Makes the move, unless it would rename nothing or leave a path that's shared or empty.
fn Broker.try_move(edit self, move: Move) {
  after = @topics.map(topic => Topic { ..topic, new_path: renamed(topic.new_path, move) })
  paths = Set.of(after.map(topic => copy topic.new_path))
  if after == @topics or paths.size < after.size or paths.has("") { return }
  @topics = after
  @moves.push(move)
}

pub fn Broker.must_change(self, pattern: Str) -> Bool {
  @topics.any(topic => matches(pattern, topic.old_path) != matches(pattern, topic.new_path))
}

pub fn Broker.has_topic_for(self, pattern: Str) -> Bool {
  @topics.any(topic => matches(pattern, topic.old_path))
}

pub fn Broker.gets(self, listener: Str, path: Str) -> Bool {
  @subscriptions.any(((name, pattern)) => name == listener and matches(pattern, path))
}

// A pattern's levels, with any # among them. A lift may leave none at all.
pub type Levels = List<Text>

fn levels_of(pattern: Str) -> Levels { pattern.split('/').map(level => copy level) }

fn levels_cover(wide: Levels, narrow: Levels) -> Bool {
  if narrow.is_empty() { return wide.is_empty() or covers(wide.join("/"), "#") }
  not wide.is_empty() and covers(wide.join("/"), narrow.join("/"))
}

// Returns none if the pattern can match no name in the branch.
fn part_within(pattern: Levels, branch: [Text]) -> Levels? {
  if branch.is_empty() {
    return if pattern.join("/").starts_with("$") { none } else { pattern }
  }

  if pattern.is_empty() { return none }
  head = pattern.first_items(branch.size)
  if not matches(head.join("/"), branch.join("/")) { return none }
  if head.has("#") { branch + ["#"] } else { branch + pattern[branch.size..] }
}

// Returns what a move makes of one pattern of a followed set: what stays, and what's renamed.
fn after_move(pattern: Levels, move: Move) -> (List<Levels>, List<Levels>) {
  (:move_branch(branch, _) | :swap_levels(branch, _, _)) = move
  var part = part_within(pattern, branch) else return ([pattern], [])
  staying: List<Levels> = if part == pattern { [] } else { [pattern] }
  var moved = List<Levels>()
  match move {
    :move_branch(from, to) => part = to.map(word => "{word}") + part[from.size..]
    :swap_levels(_, first, second) => {
      (upper, deeper) = (min(first, second), max(first, second))
      is_plain = part.get(upper) is some(level) and level != "+" and level != "#"
      while is_plain and part.find("#") is some(at) and at <= deeper {
        moved.push(part[..at])
        part.insert(at, "+")
      }

      if part.get(deeper) is some(level) and level != "#" { part.swap(upper, deeper) }
    }
  }

  (staying, moved + [part])
}

// Returns none if a move leaves more than 64 patterns.
pub fn Broker.followed_set(self, pattern: Str) -> List<Levels>? {
  var set: List<Levels> = [levels_of(pattern)]
  for move in @moves {
    var all = set.flat_map(member => after_move(member, move).0)
      + set.flat_map(member => after_move(member, move).1)
    for at in reverse 0..all.size {
      others = all[..at] + all[at + 1..]
      if others.any(other => levels_cover(other, all[at])) { all = others }
    }

    if all.size > 64 { return none }
    set = all
  }

  set
}

fn can_be_listed(pattern: Str) -> Bool {
  not pattern.is_empty() and pattern.trim() == pattern and pattern.cut('/').0 != "$share"
}

// Returns the path that the moves give any topic, or none if following makes no promise for it.
pub fn Broker.followed_path(self, old_path: Str) -> Text? {
  var path = copy old_path
  for move in @moves {
    next = renamed(path, move)
    is_raised = next.starts_with("$") and match move {
      :move_branch(_, to) => to.is_empty() and next != path
      :swap_levels(_, first, second) => min(first, second) == 0 and path.contains("/$")
    }

    if path.is_empty() or next.is_empty() or is_raised { return none }
    path = next
  }

  path
}

// What becomes of a subscription with following on. Unless it's followed, it's treated as it is
// with following off.
pub type Fate = followed(List<Text>) | covered | flagged

pub fn Broker.fate(self, pattern: Str) -> Fate {
  set = @followed_set(pattern) else return :flagged
  written = set.map(levels => levels.join("/")).sorted()
  is_good = written.all(member => can_be_listed(member)) and @topics.all(topic => {
    written.any(member => matches(member, topic.new_path)) == matches(pattern, topic.old_path)
  })

  if @must_change(pattern) {
    return if is_good { :followed(written) } else { :flagged }
  }

  if set.all(levels => levels_cover(levels_of(pattern), levels)) { return :covered }
  if is_good and not @has_topic_for(pattern) { :followed(written) } else { :flagged }
}

// Returns the set that wins a tie for a subscription that must change, even with following off.
pub fn Broker.tie_winner(self, pattern: Str) -> List<Text>? {
  :followed(set) = @fate(pattern) else return none
  overlaps = @topics.any(topic => set.count(member => matches(member, topic.new_path)) > 1)
  if overlaps { none } else { set }
}

pub table Listener | text: Str {
  fan              | "fan"
  log              | "log"
  odd              | "\"ö\\"
  two_words        | "fan club"
}

pub type Depth = Int where 0 <= it <= 3

// A move starts from the first `depth` words of one of the topics, so that it usually renames some.
pub data SmallMove { topic: u8, depth: Depth, change: Change }
pub type Change = lift | move_to(SmallName) | swap(Depth, Depth)

pub data SmallBroker {
  topics: [SmallName; 8],
  subscriptions: [(Listener, SmallPattern); 6],
  moves: [SmallMove; 4],
}

// One of the few words that are drawn stands for one that JSON has to escape.
fn with_odd_word(text: Str) -> Text { text.replace("c", "\"é \\😀") }

// Puts words in place of a pattern's wildcards, for a topic that may not be listed.
pub fn filled(pattern: Str, filling: SmallName) -> Text {
  var words = filling.name().map(word => with_odd_word(word))
  var levels = levels_of(pattern)
  for edit level in levels {
    if level == "+" { level = words.pop() else "unlisted" }
  }

  if levels.last() == "#" { levels = levels[..levels.size - 1] + words }
  levels.join("/")
}

fn line_for(listener: Str, pattern: Str) -> Text {
  if listener.has(' ') { " {listener} \t {pattern}\n" } else { "{listener} {pattern}\n" }
}

pub fn SmallBroker.broker(self) -> Broker {
  paths = @topics.map(small => with_odd_word(small.name().join("/"))) + ["a/b"]
  subscriptions = @subscriptions
    .map(((listener, small)) => (copy listener.text, with_odd_word(small.text())))
    .filter(((_, pattern)) => not pattern.is_empty())

  // The files keep the repeats and the blank lines.
  var broker = Broker {
    topics: Set.of(paths.filter(path => not path.is_empty()))
      .map(path => Topic { old_path: path, new_path: path }),
    subscriptions: Set.of(subscriptions).keys(),
    topics_text: paths.join("\n"),
    subscriptions_text: subscriptions.map(((name, pattern)) => line_for(name, pattern)).join(""),
  }

  for small in @moves {
    words = broker.topics[small.topic % broker.topics.size].new_path.split('/').list()
    branch = words.first_items(small.depth).map(word => names.Word(word))
    broker.try_move(match small.change {
      :lift => :move_branch(branch, [])
      :move_to(to) => :move_branch(branch, to.name().map(word => names.Word(with_odd_word(word))))
      :swap(first, second) => :swap_levels(branch, first, second)
    })
  }

  broker
}
