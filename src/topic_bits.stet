// Sets of topics with one bit for each, so that they're joined and counted 64 topics at a time.
// lib's BitSet has no short form for a few scattered topics, and proofs don't know its counts.
import ./topics { TopicId }

// Bit n stands for the topic whose id is 64 * position + n.
pub data Block { position: Size, bits: u64 }

pub spec fn any_has(blocks: [Block], id: Int) -> Bool {
  any block in blocks { has_bit(block.bits, id - 64 * block.position) }
}

// Returns just the blocks that have some of these topics, and each only once if they're in order.
pub fn pack(ids: [TopicId]) -> List<Block> {
  claim every id: TopicId { any_has(result, id) == ids.has(id) }

  var blocks = List<Block>()
  for next in ids { add_to(edit blocks, next) }
  blocks
}

fn add_to(edit blocks: List<Block>, next: TopicId) {
  claim every id: TopicId {
    any_has(blocks, id) == (any_has(old blocks, id) or id == next)
  }

  if blocks.last()?.position != next / 64 { blocks.push(Block { position: next / 64, bits: 0 }) }
  last = blocks.size - 1
  blocks[last].bits |= u64(1) << (next % 64)
}

pub type TopicBits { pub readonly words: List<u64> }

pub spec fn TopicBits.has(self, id: Int) -> Bool {
  0 <= id < 64 * @words.size and has_bit(@words[id / 64], id % 64)
}

pub fn TopicBits.new(topic_count: Size) -> TopicBits {
  claim result.words.size == topic_count.ceil_div(64)
  claim every id: TopicId { not result.has(id) }

  TopicBits { words: List.filled(topic_count.ceil_div(64), u64(0)) }
}

pub fn TopicBits.add_all(edit self, blocks: [Block]) {
  claim @words.size == (old @words).size
  claim every id: TopicId { @has(id) == ((old self).has(id) or any_has(blocks, id)) }

  for at, block in blocks {
    invariant every id: TopicId {
      @has(id) == ((old self).has(id) or any_has(blocks[..at], id))
    }

    @words[block.position] |= block.bits
  }
}

// Returns those of these topics that the other set doesn't have.
pub fn TopicBits.ids_outside(self, other: TopicBits) -> List<TopicId> {
  require @words.size == other.words.size
  claim every id: TopicId { result.has(id) == (@has(id) and not other.has(id)) }

  var ids = List<TopicId>()
  for position, word in @words {
    outside = word & ~other.words[position]
    if outside == 0 { continue }
    for bit in 0..64 {
      invariant every id: TopicId {
        ids.has(id) == (id < 64 * position + bit and @has(id) and not other.has(id))
      }

      if ((outside >> bit) & 1) == 1 { ids.push(64 * position + bit) }
    }
  }

  ids
}

// Returns how many of these topics the other set doesn't have.
pub fn TopicBits.count_outside(self, other: TopicBits) -> Size {
  require @words.size == other.words.size
  claim result == range_list(0, 64 * @words.size).count(id => @has(id) and not other.has(id))

  var count = 0
  for position, word in @words {
    outside = word & ~other.words[position]
    proof ones_are_bits(outside)
    proof count_word(self, other, position, outside, 64)
    count += outside.count_ones()
  }

  count
}

spec fn bits_below(word: u64, end: Int) -> Int {
  if end <= 0 { 0 } else { bits_below(word, end - 1) + Int(has_bit(word, end - 1)) }
}

proof fn ones_are_bits(word: u64) { claim word.count_ones() == bits_below(word, 64) }

// A word's first `end` bits are the next part of the count.
proof fn count_word(set: TopicBits, other: TopicBits, position: Size, outside: u64, end: Size) {
  require position < set.words.size == other.words.size, end <= 64
  require outside == set.words[position] & ~other.words[position]
  claim range_list(0, 64 * position + end).count(id => set.has(id) and not other.has(id))
    == range_list(0, 64 * position).count(id => set.has(id) and not other.has(id))
      + bits_below(outside, end)

  if end > 0 { count_word(set, other, position, outside, end - 1) }
}
