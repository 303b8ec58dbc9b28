import ./helpers/samples { SmallName, SmallPattern, set_of, small_renaming, topics_of }
import ./model

test "listeners that share some of their patterns each get their own counts" (
  small: [(SmallName, SmallName?); 10],
  pool: [SmallPattern; 5],
  choices: [[Bool; 5]; 3],
) {
  renaming = small_renaming(small)
  fleet = choices[..].map(is_chosen => Listener {
    name: "log",
    patterns: List.filled_by(5, at => at).filter(at => is_chosen[at]).map(at => pool[at].pattern()),
  })

  var counter = Counter.new(renaming.before, renaming.after)
  for listener in fleet {
    var expected = Counts { gained: 0, lost: 0 }
    for id, old_name in renaming.before.names {
      had = gets(listener, old_name)
      has = gets(listener, renaming.after.names[id])
      if has and not had { expected.gained += 1 }
      if had and not has { expected.lost += 1 }
    }

    expect counter.count(listener) == expected
  }
}

test "each topic counts once, however full the last block of bits is" {
  size = each(1, 63, 64, 65, 128, 200)
  before = topics_of(List.filled_by(size, id => "a/{id % 3}/{id}"))
  after = topics_of(List.filled_by(size, id => "a/{id % 2}/{id}"))
  var counter = Counter.new(before, after)
  listener = Listener { name: "log", patterns: set_of(["a/0/+", "+/0/#"]) }

  ids = List.filled_by(size, id => id)
  expect counter.count(listener) == Counts {
    gained: ids.count(id => id % 2 == 0 and id % 3 != 0),
    lost: ids.count(id => id % 3 == 0 and id % 2 != 0),
  }
}

fn gets(listener: Listener, name: [Text]) -> Bool {
  listener.patterns.any(pattern => model.matches(pattern.spell(), name.join("/")))
}
