import ./model
import ./samples { SmallName, SmallPattern, small_renaming, topics_of }

// The two lists give the same topics in the same order, under their old and new names.
fn fix(pattern: Str, before: Str, after: Str) -> Text {
  match repair(patterns.parse(pattern), topics_of(before), topics_of(after)) {
    :keep => "keep"
    :unchecked => "unchecked"
    :follow(_) => "follow"
    :replace(set) => set.map(each_pattern => each_pattern.spell()).sorted().join(" ")
  }
}

test "a subscription that still works is left alone, even if its topics were renamed" {
  expect fix(each("a/+/t", "a/#", "#", "+/+/+"), "a/x/t a/y/t b", "a/new/t a/y/t b") == "keep"
  expect fix("z/#", "a/x/t a/y/t b", "a/new/t a/y/t b") == "unchecked"
}

test "a replacement keeps the wildcards that its author chose" {
  expect fix("a/x/t", "a/x/t", "b/x/t") == "b/x/t"
  expect fix("a/+/t", "a/x/t", "b/x/t") == "b/+/t"
  expect fix("a/#", "a/x/t", "b/x/t") == "b/#"
  expect fix("a/+/#", "a/x/t a", "b/x/t b") == "b/+/#"
  expect fix("a/+/t", "a/x/t a/y/t a/x/h", "a/t/x a/t/y a/h/x") == "a/t/+"
  expect fix("a/x/#", "a/x/t a/x/h a/y/t", "a/t/x a/h/x a/t/y") == "a/+/x/#"
}

test "a subscription that had no topics and would gain one is replaced by nothing" {
  expect fix("b/#", "a/x", "b/x") == ""
}

test "a topic that moves under $ isn't left to a leading wildcard" {
  expect fix("+/t", "a/t b/t", "a/t $b/t") == "$b/t +/t"
}

test "bad proposals are dropped, and what they leave out is listed by name" {
  proposals = ["#", "a/+", "c/#"].map(text => patterns.parse(text))
  set = make_exact(proposals, [0, 1, 2], topics_of("a/x a/y b/x b/y"))
  expect set.map(pattern => pattern.spell()) == ["a/+", "b/x"]
}

test "as written out, a repair gives the same topics as before" (
  small: List<(SmallName, SmallName?)>,
  small_pattern: SmallPattern,
) {
  renaming = small_renaming(small)
  pattern = small_pattern.pattern()
  gets = renaming.before.names.map(name => model.matches(pattern.spell(), name.join("/")))
  would_get = renaming.after.names.map(name => model.matches(pattern.spell(), name.join("/")))
  match repair(pattern, renaming.before, renaming.after) {
    :keep => expect would_get == gets and gets.has(true)
    :unchecked => expect would_get == gets and not gets.has(true)
    :follow(_) => panic("following is off")
    :replace(set) => {
      expect would_get != gets
      expect set.all(new_pattern => patterns.parse(new_pattern.spell()) == new_pattern)
      expect gets == renaming.after.names.map(name => {
        set.any(new_pattern => model.matches(new_pattern.spell(), name.join("/")))
      })
    }
  }
}
