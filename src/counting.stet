// Counts the topics that each listener would gain and lose. A fleet of listeners may share patterns
// that match much of the tree, in any combination. So each pattern's topics are found once, and
// kept as bits.
import ./listeners { Listener, gains }
import ./names { Name }
import ./patterns { Pattern, any_receives, receives }
import ./topic_bits { Block, TopicBits, any_has }
import ./topics { TopicId, Topics }

pub data Counts { gained: Size, lost: Size }

pub spec fn gain_count(set: [Pattern], before: [Name], after: [Name]) -> Int {
  range_list(0, min(before.size, after.size)).count(id => gains(set, before[id], after[id]))
}

pub spec fn are_counts(counts: Counts, set: [Pattern], before: [Name], after: [Name]) -> Bool {
  counts.gained == gain_count(set, before, after) and counts.lost == gain_count(set, after, before)
}

// The topics that a pattern matches, under their old names and under their new ones.
data Matches { then: List<Block>, now: List<Block> }

pub type Counter {
  pub readonly before: read Topics,
  pub readonly after: read Topics,
  found: Map<Pattern, Matches> = Map(),
  // The counts for each list of patterns that a listener has had so far.
  counted: Map<List<Pattern>, Counts> = Map(),
}
  claim @before.names.size == @after.names.size
  claim every pattern, matches in @found {
    are_blocks_of(matches.then, pattern, @before.names)
      and are_blocks_of(matches.now, pattern, @after.names)
  }

  claim every set, counts in @counted { are_counts(counts, set, @before.names, @after.names) }

pub fn Counter.new(before: Topics, after: Topics) -> Counter {
  require before.names.size == after.names.size

  Counter { before, after }
}

pub fn Counter.count(edit self, listener: Listener) -> Counts {
  claim are_counts(result, listener.patterns, @before.names, @after.names)

  if @counted.get(listener.patterns) is some(counts) { return counts }
  counts = @count_afresh(listener.patterns)
  @counted[listener.patterns] = counts
  counts
}

fn Counter.count_afresh(edit self, set: [Pattern]) -> Counts {
  claim are_counts(result, set, @before.names, @after.names)

  var then = TopicBits.new(@before.names.size), now = TopicBits.new(@after.names.size)
  for at, pattern in set {
    invariant is_received(then, set[..at], @before.names)
      and is_received(now, set[..at], @after.names)

    if not @found.has(pattern) {
      @found[pattern] = Matches {
        then: blocks_of(pattern, @before),
        now: blocks_of(pattern, @after),
      }
    }

    matches = @found[pattern]
    then.add_all(matches.then)
    now.add_all(matches.now)
  }

  Counts {
    gained: count_gains(set, then, now, @before.names, @after.names),
    lost: count_gains(set, now, then, @after.names, @before.names),
  }
}

spec fn are_blocks_of(blocks: [Block], pattern: Pattern, known: [Name]) -> Bool {
  every id: TopicId {
    any_has(blocks, id) == (id < known.size and receives(pattern, known[id]))
  }
}

fn blocks_of(pattern: Pattern, known: Topics) -> List<Block> {
  claim are_blocks_of(result, pattern, known.names)

  topic_bits.pack(known.matching(pattern))
}

spec fn is_received(bits: TopicBits, set: [Pattern], known: [Name]) -> Bool {
  bits.words.size == known.size.ceil_div(64) and every id: TopicId {
    bits.has(id) == (id < known.size and any_receives(set, known[id]))
  }
}

fn count_gains(
  set: [Pattern],
  then: TopicBits,
  now: TopicBits,
  before: [Name],
  after: [Name],
) -> Size {
  proved require before.size == after.size
  proved require is_received(then, set, before) and is_received(now, set, after)
  claim result == gain_count(set, before, after)

  proof range_list_join(0, before.size, 64 * now.words.size)
  now.count_outside(then)
}
