// The known topics under one naming, with an index for finding what a pattern matches.
import ./names { Name, Word, is_usable }
import ./patterns { Pattern, receives }

// A topic's position in `names`. It stays the same when the topic is renamed.
pub type TopicId = Size

// For a level and a word, the topics that have that word there.
type WordIndex = Map<(Size, Text), List<TopicId>>

pub type Topics { pub readonly names: List<Name>, all_ids: List<TopicId>, ids_by_word: WordIndex }
  // No two topics have the same path.
  claim are_distinct(@names)
  claim every name in @names { is_usable(name) }
  claim @all_ids == range_list(0, @names.size)
  claim is_index_of(@ids_by_word, @names)

pub data Collision { first: TopicId, second: TopicId, name: Name }

pub spec fn are_distinct(names: [[Word]]) -> Bool {
  every second in 0..names.size {
    every first in 0..second { names[first] != names[second] }
  }
}

spec fn lists(index: WordIndex, key: (Size, Text), id: Int) -> Bool {
  index.get(key) is some(ids) and ids.has(id)
}

spec fn ids_are_below(index: WordIndex, end: Int) -> Bool {
  every _, ids in index {
    every id in ids { id < end }
  }
}

spec fn is_index_of(index: WordIndex, names: [Name]) -> Bool {
  ids_are_below(index, names.size) and every id, name in names {
    every level, word in name { lists(index, (level, word), id) }
  }
}

pub fn Topics.new(take names: List<Name>) -> Topics {
  proved require every name in names { is_usable(name) }
  claim succeeds == are_distinct(names)
  claim if succeeds { result.names == names }

  if find_collision(names) is some(collision) { fail collision }
  Topics { all_ids: List.filled_by(names.size, id => id), ids_by_word: index_words(names), names }
}

// Different topics have different paths as text too.
pub proof fn paths_differ(known: Topics, first: TopicId, second: TopicId) {
  require first < second < known.names.size
  claim known.names[first].join("/") != known.names[second].join("/")

  names.levels_read_back(known.names[first])
  names.levels_read_back(known.names[second])
}

fn find_collision(names: [Name]) -> Collision? {
  claim (result is none) == are_distinct(names)

  var owners = Map<Name, TopicId>()
  for second, name in names {
    invariant every key, id in owners { id < second and names[id] == key }

    if owners.get(name) is some(first) { return Collision { first, second, name } }
    owners[name] = second
  }

  none
}

fn index_words(names: [Name]) -> WordIndex {
  claim is_index_of(result, names)

  var index = Map<(Size, Text), List<TopicId>>()
  for id, name in names {
    invariant ids_are_below(index, names.size)
    invariant every done in 0..id {
      every level, word in names[done] { lists(index, (level, word), done) }
    }

    for at, next in name {
      invariant ids_are_below(index, names.size)
      invariant every done in 0..id {
        every level, word in names[done] { lists(index, (level, word), done) }
      }

      invariant every level in 0..at { lists(index, (level, name[level]), id) }

      index.get_or_insert((at, next), []).push(id)
    }
  }

  index
}

// Returns the topics that a subscriber to this pattern gets.
pub fn Topics.matching(self, pattern: Pattern) -> List<TopicId> {
  claim every id in result { id < @names.size }
  claim every id, name in @names { result.has(id) == receives(pattern, name) }

  @shortlist(pattern).filter(id => pattern.matches(@names[id]))
}

// Returns true if the pattern matches no topic outside `allowed`.
pub fn Topics.stays_within(self, pattern: Pattern, allowed: Set<TopicId>) -> Bool {
  claim result == every id, name in @names {
    if receives(pattern, name) { allowed.has(id) }
  }

  @shortlist(pattern).all(id => not pattern.matches(@names[id]) or allowed.has(id))
}

// How many topics each of some patterns matches, and how many are matched by more than one of them.
pub data Reach { topic_counts: List<Size>, overlap_count: Size }

pub spec fn overlaps(set: [Pattern], known: [Name]) -> Bool {
  any name in known { set.count(member => receives(member, name)) > 1 }
}

// An overlap matters because some brokers deliver a copy for each pattern that matches.
pub fn Topics.reach(self, set: [Pattern]) -> Reach {
  claim (result.overlap_count > 0) == overlaps(set, @names)
  claim result.topic_counts == set.map(pattern => @matching(pattern).size)

  var topic_counts = List<Size>(), seen = Set<TopicId>(), seen_again = Set<TopicId>()
  for at, pattern in set {
    invariant every id in seen_again { id < @names.size }
    invariant every id, name in @names {
      copies = set[..at].count(member => receives(member, name))
      seen.has(id) == (copies > 0) and seen_again.has(id) == (copies > 1)
    }

    matched = @matching(pattern)
    topic_counts.push(matched.size)
    seen_again.extend(matched.filter(id => seen.has(id)))
    seen.extend(matched)
  }

  Reach { topic_counts, overlap_count: seen_again.size }
}

// Returns the topics that have the pattern's rarest word, which include all that it matches.
fn Topics.shortlist(self, pattern: Pattern) -> [TopicId] {
  claim every id in result { id < @names.size }
  claim every id, name in @names {
    if receives(pattern, name) { result.has(id) }
  }

  var shortest = @all_ids[..]
  for at, level in pattern.levels {
    :word(word) = level else continue
    ids = @ids_by_word.get((at, word)) else return []
    if ids.size < shortest.size { shortest = ids[..] }
  }

  shortest
}
