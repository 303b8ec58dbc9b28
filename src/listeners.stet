// The programs that subscribe to topics, and what each would gain and lose by a renaming, if none
// of its subscriptions were replaced. That's the difference between the topics that it receives
// before and after, which are kept as bits. `Listener.impact` lists that difference for the one
// listener whose details are shown, and a `Counter` counts it for all of them.
import ./names { Name }
import ./patterns { Pattern, any_receives, receives }
import ./topic_bits { Block, TopicBits, any_has }
import ./topics { TopicId, Topics }

pub data Listener { name: Text, patterns: List<Pattern> }
pub data Impact { gained: List<TopicId>, lost: List<TopicId> }
pub data Counts { gained: Size, lost: Size }

// Whether a listener that keeps these patterns would start to get a topic when it's renamed. It
// would lose the topic if it would gain it by the opposite renaming.
pub spec fn gains(set: [Pattern], old_name: [Text], new_name: [Text]) -> Bool {
  any_receives(set, new_name) and not any_receives(set, old_name)
}

pub spec fn gain_count(set: [Pattern], before: [Name], after: [Name]) -> Int {
  range_list(0, min(before.size, after.size)).count(id => gains(set, before[id], after[id]))
}

pub spec fn are_counts(counts: Counts, set: [Pattern], before: [Name], after: [Name]) -> Bool {
  counts.gained == gain_count(set, before, after) and counts.lost == gain_count(set, after, before)
}

spec fn are_blocks_of(blocks: [Block], pattern: Pattern, known: [Name]) -> Bool {
  every id: TopicId {
    any_has(blocks, id) == (id < known.size and receives(pattern, known[id]))
  }
}

spec fn is_received(bits: TopicBits, set: [Pattern], known: [Name]) -> Bool {
  bits.words.size == known.size.ceil_div(64) and every id: TopicId {
    bits.has(id) == (id < known.size and any_receives(set, known[id]))
  }
}

pub fn Listener.impact(self, before: Topics, after: Topics) -> Impact {
  require before.names.size == after.names.size
  claim every id: TopicId {
    result.gained.has(id)
      == (id < before.names.size and gains(@patterns, before.names[id], after.names[id]))
  }

  claim every id: TopicId {
    result.lost.has(id)
      == (id < before.names.size and gains(@patterns, after.names[id], before.names[id]))
  }

  (bits_before, bits_after) = (received(@patterns, before), received(@patterns, after))
  Impact { gained: bits_after.ids_outside(bits_before), lost: bits_before.ids_outside(bits_after) }
}

// Returns the topics that any of these patterns matches.
fn received(set: [Pattern], known: Topics) -> TopicBits {
  claim is_received(result, set, known.names)

  var bits = TopicBits.new(known.names.size)
  for pattern in set { bits.add_all(blocks_of(pattern, known)) }

  bits
}

fn blocks_of(pattern: Pattern, known: Topics) -> List<Block> {
  claim are_blocks_of(result, pattern, known.names)

  topic_bits.pack(known.matching(pattern))
}

// The topics that a pattern matches, under their old names and under their new ones.
data Matches { before: List<Block>, after: List<Block> }

pub type Counter {
  pub readonly before: read Topics,
  pub readonly after: read Topics,
  // A fleet of listeners may share patterns that match much of the tree, in any combination. So
  // each pattern's topics are found once.
  found: Map<Pattern, Matches> = Map(),
  // Even then, each count goes through the bits of the whole tree. A fleet whose listeners all have
  // the same patterns needs only one.
  counted: Map<List<Pattern>, Counts> = Map(),
}
  claim @before.names.size == @after.names.size
  claim every pattern, matches in @found {
    are_blocks_of(matches.before, pattern, @before.names)
      and are_blocks_of(matches.after, pattern, @after.names)
  }

  claim every set, counts in @counted { are_counts(counts, set, @before.names, @after.names) }

pub fn Counter.new(before: Topics, after: Topics) -> Counter {
  require before.names.size == after.names.size

  Counter { before, after }
}

pub fn Counter.count(edit self, listener: Listener) -> Counts {
  claim are_counts(result, listener.patterns, @before.names, @after.names)

  if @counted.get(listener.patterns) is some(counts) { return counts }
  counts = @count_afresh(listener.patterns)
  @counted[listener.patterns] = counts
  counts
}

fn Counter.count_afresh(edit self, set: [Pattern]) -> Counts {
  claim are_counts(result, set, @before.names, @after.names)

  var bits_before = TopicBits.new(@before.names.size), bits_after = TopicBits.new(@after.names.size)
  for at, pattern in set {
    invariant is_received(bits_before, set[..at], @before.names)
      and is_received(bits_after, set[..at], @after.names)

    if not @found.has(pattern) {
      @found[pattern] = Matches {
        before: blocks_of(pattern, @before),
        after: blocks_of(pattern, @after),
      }
    }

    matches = @found[pattern]
    bits_before.add_all(matches.before)
    bits_after.add_all(matches.after)
  }

  proof outside_are_gains(set, bits_before, bits_after, @before.names, @after.names)

  // A loss is a gain by the opposite renaming.
  proof outside_are_gains(set, bits_after, bits_before, @after.names, @before.names)
  Counts {
    gained: bits_after.count_outside(bits_before),
    lost: bits_before.count_outside(bits_after),
  }
}

// The topics that have a bit only after a renaming are as many as are gained.
proof fn outside_are_gains(
  set: [Pattern],
  bits_before: TopicBits,
  bits_after: TopicBits,
  before: [Name],
  after: [Name],
) {
  require before.size == after.size
  require is_received(bits_before, set, before) and is_received(bits_after, set, after)
  claim gain_count(set, before, after) == range_list(0, 64 * bits_after.words.size)
    .count(id => bits_after.has(id) and not bits_before.has(id))

  range_list_join(0, before.size, 64 * bits_after.words.size)
}
