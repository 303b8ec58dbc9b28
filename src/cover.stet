// Chooses a few sets that between them hold every item. Finding the very fewest can take
// exponential time, so this makes a greedy choice, and then looks for a better one for a while.

// How many items the search may look at. That's enough to finish for a few dozen of them.
const search_steps = 200_000

type Offer { gain: Size, position: Size }

fn is_better(a: Offer, b: Offer) -> Bool { (-a.gain, a.position) < (-b.gain, b.position) }

// Returns the positions of the chosen sets. Of two that add as much, the earlier one is chosen.
pub fn choose(sets: [[Size]]) -> List<Size> {
  greedy = without_redundant(choose_greedily(sets), sets)

  // The greedy choice never misses a single set that holds everything.
  if greedy.size <= 2 { return greedy }
  var search = Search.new(sets, greedy)
  search.extend(search.holders.keys().sorted_by(item => search.holders[item].size))
  without_redundant(search.best, sets)
}

fn choose_greedily(sets: [[Size]]) -> List<Size> {
  var chosen = List<Size>(), covered = Set<Size>()
  var offers = Heap.of(
    List.filled_by(sets.size, position => Offer { gain: sets[position].size, position }),
    is_better,
  )

  // An offer's gain only falls, so the best one is still the best if its own hasn't changed.
  while offers.pop(is_better) is some(offer) {
    gain = sets[offer.position].count(item => not covered.has(item))
    if gain == 0 { continue }
    if gain < offer.gain {
      offers.push(Offer { ..offer, gain }, is_better)
    } else {
      chosen.push(offer.position)
      covered.extend(sets[offer.position])
    }
  }

  chosen
}

// An early choice may hold nothing that the later ones don't.
fn without_redundant(take chosen: List<Size>, sets: [[Size]]) -> List<Size> {
  var holders = Map<Size, Int>()
  for position in chosen {
    for item in sets[position] { holders.increment(item) }
  }

  var needed = List<Size>()
  for position in chosen {
    if sets[position].any(item => holders[item] == 1) {
      needed.push(position)
    } else {
      for item in sets[position] { holders[item] -= 1 }
    }
  }

  needed
}

type Search {
  // For each item, the positions of the sets that hold it.
  holders: Map<Size, Set<Size>>,
  best: List<Size>,
  chosen: List<Size> = [],
  steps_left: Int = search_steps,
}

fn Search.new(sets: [[Size]], take best: List<Size>) -> Search {
  var holders = Map<Size, Set<Size>>(), seen = Set<List<Size>>()
  for position, set in sets {
    if not seen.put(set.sorted()) { continue }
    for item in set { holders.get_or_insert(item, Set()).add(position) }
  }

  Search { holders, best }
}

// Tries each set that holds the first item that's left, which is one that few sets hold.
fn Search.extend(edit self, left: [Size]) {
  first = left.first() else {
    @best = @chosen
    return
  }

  for position in @holders[first].keys() {
    if @chosen.size + 1 >= @best.size or @steps_left < left.size { return }
    @steps_left -= left.size
    @chosen.push(position)
    @extend(left.filter(item => not @holders[item].has(position)))
    @chosen.pop()
  }
}

// Up to this many items, it's quick to try every subset of them.
pub const few_items = 12

// Returns the positions of the fewest sets that hold each item just once, which has to be possible.
// Of two such choices, the one with more preferred sets wins.
pub fn choose_disjoint(sets: [[Size]], is_preferred: fn(Size) -> Bool) -> List<Size> {
  require every set in sets {
    every item in set { item < few_items }
  }

  // A subset of the items has a bit for each of them.
  subsets = sets.map(set => set.sum(item => 1 << item))
  var all = 0
  for subset in subsets { all |= subset }

  // For each subset, the best choice so far that holds just those items.
  var best = Map<Int, Division>.of_pairs([(0, Division {})])
  for held in 0..all {
    division = copy best.get(held) else continue
    left = all - held
    first_left = left & -left
    for position, subset in subsets {
      if (subset & first_left) == 0 or (subset & held) != 0 { continue }
      longer = Division {
        chosen: division.chosen + [position],
        preferred_count: division.preferred_count + Int(is_preferred(position)),
      }

      if best.get(held | subset) is some(rival) and rival.cost() <= longer.cost() { continue }
      best[held | subset] = longer
    }
  }

  best[all].chosen
}

type Division { chosen: List<Size> = [], preferred_count: Size = 0 }

fn Division.cost(self) -> (Int, Int) { (@chosen.size, -@preferred_count) }

fn chosen_from(sets: [List<Size>]) -> List<Size> { choose(sets.map(set => set[..])) }

expect chosen_from([]).is_empty()
expect chosen_from([[1], [1, 2], [2, 1], [3], []]) == [1, 3]
expect chosen_from([[1, 2, 3, 4], [1, 2, 5], [3, 4, 6]]) == [1, 2]

test "the largest set isn't always the best start" {
  expect chosen_from([[1, 2, 3, 4], [5], [6], [1, 2, 7], [3, 4, 5, 6]]).sorted() == [3, 4]
}

test "sets that share no item are the fewest, and then the preferred ones" {
  sets: List<List<Size>> = [[0, 1, 2], [2, 3], [0], [1], [2], [3], [0, 1], []]
  expect choose_disjoint(sets.map(set => set[..]), at => at == 0 or 2 <= at <= 4) == [0, 5]
  expect choose_disjoint(sets.map(set => set[..]), at => 1 <= at <= 4) == [6, 1]
}
