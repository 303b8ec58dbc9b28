import ./helpers/samples
import ./model

fn gets(pattern: Str, name: Str) -> Bool { parse(pattern).matches(names.parse(name)) }

test "+ stands for exactly one level, which may be empty" {
  expect gets("home/+/temp", "home/hall/temp")
  expect not gets("home/+/temp", "home/temp") and not gets("home/+", "home/hall/temp")
  expect not gets("home/+", "home") and gets("home/+", "home/")
  expect gets("+/+", "/home") and not gets("+", "/home")
}

test "# stands for a branch, with the topic at its top" {
  expect gets("home/#", each("home", "home/hall", "home/hall/temp"))
  expect not gets("home/#", each("homes", "Home", "a/home"))
  expect gets("#", "a/b") and not gets("+/+/#", "a")
}

test "a leading wildcard leaves out topics that begin with $" {
  expect not gets(each("#", "+/uptime", "+/#"), "$SYS/uptime")
  expect gets(each("$SYS/#", "$SYS/+"), "$SYS/uptime")
  expect gets("a/+", "a/$b")
}

test "a misplaced wildcard is refused" {
  expect parse(each("a/b+", "a#", "++")) fails :wildcard_in_word
  expect parse(each("#/a", "a/#/#")) fails :branch_not_last
  expect parse("$share/workers/a/#") fails :shared
}

test "a pattern is spelled as it was read" {
  text = each("#", "+", "/#", "a/+/b/#", "a//", "a b/c")
  expect parse(text).spell() == text
}

test "any pattern is read as it was spelled" (small: samples.SmallPattern) {
  text = small.pattern().spell()
  if text.is_empty() {
    expect parse(text) fails :empty
  } else {
    expect parse(text) == small.pattern()
  }
}

fn covers(wide: Str, narrow: Str) -> Bool { parse(wide).covers(parse(narrow)) }

test "a pattern covers another if it matches every name that the other could" {
  expect covers("a/#", each("a", "a/+", "a/b/#", "a/#")) and not covers("a/+/#", "a/#")
  expect covers("a/+", "a/b") and not covers("a/b", "a/+") and not covers("a/+", "a/+/#")
  expect covers("#", "+/#") and covers("+/#", "#")
  expect not covers(each("#", "+/#", "+/+"), "$SYS/+") and covers("$SYS/#", "$SYS/+")
}

test "covering is as the model has it" (wide: samples.SmallPattern, narrow: samples.SmallPattern) {
  expect wide.pattern().covers(narrow.pattern()) == model.covers(wide.text(), narrow.text())
}
