import ./model
import ./samples { SmallName, SmallPattern, small_renaming }

// In so small a tree, any pattern that two listeners have and that matches a topic is a common one.
test "listeners that share some of their patterns each get their own counts" (
  small: [(SmallName, SmallName?); 10],
  pool: [SmallPattern; 5],
  choices: [[Bool; 5]; 3],
) {
  renaming = small_renaming(small)
  fleet = choices[..].map(is_chosen => Listener {
    name: "log",
    patterns: List.filled_by(5, at => at).filter(at => is_chosen[at]).map(at => pool[at].pattern()),
  })

  var counter = Counter.new(fleet, renaming.before, renaming.after)
  for listener in fleet {
    var expected = Counts { gained: 0, lost: 0 }
    for id, old_name in renaming.before.names {
      had = gets(listener, old_name)
      has = gets(listener, renaming.after.names[id])
      if has and not had { expected.gained += 1 }
      if had and not has { expected.lost += 1 }
    }

    expect counter.count(listener) == expected
  }
}

fn gets(listener: Listener, name: [Text]) -> Bool {
  listener.patterns.any(pattern => model.matches(pattern.spell(), name.join("/")))
}
