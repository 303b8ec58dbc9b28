import random
import ./helpers/samples {
  Renaming, SmallName, SmallPattern, small_renaming, small_topics, topics_of,
}

fn proposed(pattern: Pattern, renaming: Renaming) -> List<Pattern> {
  propose(pattern, renaming.before.matching(pattern), renaming.before, renaming.after)
}

// The two lists give the same topics in the same order, under their old and new names.
fn draft(pattern: Str, before: [Text], after: [Text]) -> Text {
  renaming = Renaming { before: topics_of(before), after: topics_of(after) }
  proposed(patterns.parse(pattern), renaming).map(each_pattern => each_pattern.spell()).join(" ")
}

test "a branch that leaves is followed" {
  expect draft("a/#", ["a/x/t", "a/y/t", "a/y/h", "b/z/t"], ["a/x/t", "b/y/t", "b/y/h", "b/z/t"])
    == "a/# b/y/#"
}

test "a branch that arrives is left out" {
  expect draft(
    "a/#",
    ["a/x/t", "a/x/h", "a/y/k", "b/z/t", "b/z/k"],
    ["a/x/t", "a/x/h", "a/y/k", "a/z/t", "a/z/k"],
  ) == "a/x/# a/y/#"
  expect draft("a/+/t", ["a/x/t", "a/y/t", "b/z/t"], ["a/x/t", "a/y/t", "a/z/t"]) == "a/x/t a/y/t"
}

test "a new wildcard is used where it makes the set shorter" {
  expect draft("a/+/t", ["a/x/t", "a/y/t", "a/y/h"], ["a/x/t", "b/y/t", "b/y/h"]) == "+/+/t"
  expect draft("a/#", ["a/x/t", "a/y/t", "a/z/t", "b/x/h"], ["a/x/t", "a/y/t", "a/z/t", "a/x/h"])
    == "a/+/t/#"
}

test "patterns overlap where that makes the set shorter" {
  before: List<Text> = ["w/1", "w/2", "w/3", "w/4", "w/5", "b/y", "c/z"]
  expect draft("w/+", before, ["a/x", "a/y", "a/z", "b/x", "c/x", "b/y", "c/z"]) == "+/x a/+"
}

test "patterns don't overlap where one of them needn't" {
  // The old pattern stays, and yard/# would deliver yard/loft/temp a second time.
  before: List<Text> = [
    "home/loft/door", "home/loft/lamp", "office/loft/door", "yard/loft/temp", "office/hall",
  ]
  after: List<Text> = [
    "yard/door", "yard/lamp", "office/loft/door", "yard/loft/temp", "office/hall",
  ]
  expect draft("+/loft/#", before, after) == "+/loft/# yard/+"
}

test "a name with many levels doesn't make the search explode" {
  // Topic n has an x at level n. The last has none, so any pattern for two of them matches it too.
  before = List.filled_by(60, n => "w/{n}") + ["other"]
  after =
    List.filled_by(60, n => "o/".repeat(n) + "x" + "/o".repeat(59 - n)) + ["o" + "/o".repeat(59)]
  expect draft("w/+", before, after).words().count() == 60
}

fn commands(place: Str) -> List<Text> { ["{place}/set", "{place}/reset"] }

test "when two deep trees merge, the level that tells them apart is found" {
  set_time_limit(120s)

  // 512 places, each nine levels down.
  places = List.filled_by(512, n => List.filled_by(9, level => "p{n >> (8 - level)}").join("/"))
  readings = places.map(place => "plant/{place}/temp")
  before = readings + places.flat_map(place => commands("cmd/{place}"))
  after = readings + places.flat_map(place => commands("plant/{place}"))
  expect draft("cmd/#", before, after).words().count() == 2
}

type LevelCount = Int where 0 <= it <= 12
type KindCount = Int where 1 <= it <= 3

// Every place has a topic of each wanted kind, and one that isn't wanted. The kind comes after
// `levels_above` other levels, and each place has its own number of levels below that.
data Merger { levels_above: LevelCount, levels_below: [LevelCount; 16], kind_count: KindCount }

// With `has_devices`, a name ends in a word that would also tell the topics apart, a few at a time.
test "however deep the level that tells topics apart, a draft has one pattern for each word there" (
  merger: Merger,
  has_devices: Bool,
) {
  var before = List<Text>(), after = List<Text>()
  for place, levels_below in merger.levels_below {
    words =
      List.filled_by(merger.levels_above + levels_below, level => "p{(place >> (level % 4)) & 1}")
    for kind in 0..=merger.kind_count {
      side = if kind == 0 { "other" } else { "wanted" }
      var name = words + [if has_devices { "{side}{place}" } else { "device{place}" }]
      name.insert(merger.levels_above, "kind{kind}")
      before.push("{side}/{before.size}")
      after.push(name.join("/"))
    }
  }

  // With so small an allowance, these trees are large.
  (old_topics, new_topics) = (topics_of(before), topics_of(after))
  pattern = patterns.parse(each("wanted/+", "wanted/#"))
  set = propose(pattern, old_topics.matching(pattern), old_topics, new_topics, allowance: 0)
  expect set.size <= merger.kind_count
  for id, name in new_topics.names {
    expect set.any(new_pattern => new_pattern.matches(name)) == before[id].starts_with("wanted")
  }
}

// Returns every pattern that matches this name.
fn patterns_for(name: [Text]) -> List<Pattern> {
  var all = List<Pattern>(), prefixes: List<List<Level>> = [[]]
  for word in name {
    all.append(prefixes.map(levels => Pattern { levels, is_branch: true }))
    prefixes = prefixes.map(levels => levels + [Level.plus])
      + prefixes.map(levels => levels + [Level.word(word)])
  }

  all.append(prefixes.map(levels => Pattern { levels, is_branch: true }))
  all.append(prefixes.map(levels => Pattern { levels }))
  all.filter(pattern => pattern.matches(name))
}

// Tries every way to match the names in `left` with this many patterns, and none in `unwanted`.
fn can_cover(left: [List<Text>], unwanted: [List<Text>], count: Int, may_overlap: Bool) -> Bool {
  first = left.first() else return count >= 0
  if count <= 0 { return false }
  allowed = patterns_for(first).filter(pattern => not unwanted.any(name => pattern.matches(name)))
  rests = Set.of(allowed.map(pattern => left.filter(name => not pattern.matches(name))))
  rests.any(rest => {
    taken = if may_overlap { [] } else { left.filter(name => not rest.has(name)) }
    can_cover(rest, unwanted + taken, count - 1, may_overlap)
  })
}

// A draft is exact by itself, has no spare pattern and none that overlaps more than it has to, and
// for a few topics is the shortest, and overlaps only if every exact set of its size does.
fn expect_good_draft(pattern: Pattern, renaming: Renaming) {
  var wanted = List<List<Text>>(), unwanted = List<List<Text>>()
  for id, name in renaming.after.names {
    if pattern.matches(renaming.before.names[id]) { wanted.push(name) } else { unwanted.push(name) }
  }

  set = proposed(pattern, renaming)
  expect wanted.all(name => set.any(each_pattern => each_pattern.matches(name)))
  expect not unwanted.any(name => set.any(each_pattern => each_pattern.matches(name)))
  for needed in set {
    own = wanted.filter(name => set.filter(other => other.matches(name)) == [needed])
    expect not own.is_empty()
    for other in patterns_for(own[0]) {
      if own.all(name => other.matches(name)) {
        expect wanted.count(name => other.matches(name))
          >= wanted.count(name => needed.matches(name))
      }
    }
  }

  expect not can_cover(wanted, unwanted, set.size - 1, may_overlap: true)
  if wanted.any(name => set.count(each_pattern => each_pattern.matches(name)) > 1) {
    expect not can_cover(wanted, unwanted, set.size, may_overlap: false)
  }
}

test "any pattern gets a good draft" (small: [(SmallName, SmallName?); 10], pattern: SmallPattern) {
  expect_good_draft(pattern.pattern(), small_renaming(small))
}

test "any choice of topics gets a good draft" (small: [SmallName; 12], is_wanted: [Bool; 12]) {
  after = small_topics(small)
  before = List.filled_by(after.names.size, id => if is_wanted[id] { "w/{id}" } else { "u/{id}" })
  expect_good_draft(patterns.parse(each("w/+", "w/#")), Renaming {
    before: topics_of(before),
    after,
  })
}

// Drafts seldom overlap unless the names are alike, and nearly all of them are wanted.
test "a crowded tree gets a good draft" (seed: u64) {
  var rng = random.new(seed)
  for _ in 0..10 {
    var after = Set<Text>()
    size = 6 + rng.below(7)
    while after.size < size {
      words = List.filled_by(2 + rng.below(3), _ => ["a", "b", "c"][rng.below(3)])
      after.add(if rng.below(12) == 0 { "$s/{words[0]}" } else { "c/{words[1..].join("/")}" })
    }

    before = List.filled_by(size, id => if rng.below(5) > 0 { "w/{id}" } else { "u/{id}" })
    expect_good_draft(patterns.parse(if rng.below(2) == 0 { "w/+" } else { "w/#" }), Renaming {
      before: topics_of(before),
      after: topics_of(after.keys()),
    })
  }
}

test "a tree on which a greedy choice takes five patterns, where three will do" {
  after = topics_of([
    "/$s/c", "/c/$s", "b/b//$s", "c/$s", "b/c//", "a//b/$s", "c/b/c/$s", "/b/b/a", "c/c/b",
  ])
  renaming = Renaming {
    before: topics_of(["b/$s/", "c", "c/", "c/$s", "$s", "/$s/a", "/a", "/b/b/a", "b"]),
    after,
  }

  expect proposed(patterns.parse("#"), renaming).size == 3
}
