import ./helpers/editor { Editor }
import ./helpers/keys { down, last_row, move_to, shift_tab, tab }
import ./helpers/sample_home { home_plan, move, plan_of }

test "listeners that would gain or lose come first, with their topics and replacements" {
  var editor = Editor(home_plan([move("home/shed", "office/shed")]))
  expect editor.shows("2 of 3 to rewrite")
  expect editor.app.ranking.value == [1, 2, 0]
  expect editor.has_row("heating loses 1")
    and editor.has_row("lights gains 1")
    and editor.has_row("archive unchanged")
  expect editor.has_row("old home/+/temp 2 topics") and editor.has_row("new +/+/temp 2 topics")
  expect editor.has_row("loses home/shed/temp → office/shed/temp")

  editor.press(tab + down)
  expect editor.has_row("keep home/hall/lamp 1 topic") and editor.has_row("new office/desk/#")
  expect editor.has_row("gains home/shed/temp → office/shed/temp") and not editor.shows("+/+/temp")
}

test "a listener whose topics only move between its subscriptions is rewritten too" {
  editor = Editor(plan_of(["a/x", "a/y", "b/z"], ["log a/+", "log b/+"], [move("a/y", "b/y")]))
  expect editor.has_row("log regrouped") and editor.has_row("new b/z")
}

test "it points out a subscription with no topics, and replacements that overlap" {
  expect Editor(plan_of(["a"], ["log b/#"])).has_row("keep b/# no known topic")
  expect Editor(plan_of(["a"], ["log b/#"], [move("a", "b")])).has_row("note unsubscribe")
  plan = plan_of(
    ["w/x", "w/y", "w/z", "w/b", "w/c", "b/y", "c/z"],
    ["log w/+"],
    [move("w/b", "b/x"), move("w/c", "c/x")],
  )
  expect Editor(plan).shows("these overlap, so 1 topic may arrive twice")
}

test "a listener's name may have spaces if a tab follows it" {
  var editor = Editor(plan_of(["home/hall/temp"], ["Home Assistant\thome/#", "heat\thome/+/temp"]))
  editor.press(down + move_to("house"))
  expect editor.replacements() == ["Home Assistant: house/#", "heat: house/+/temp"]
  expect editor.has_row("Home Assistant loses 1") and not editor.shows("unchecked")
}

test "a listener with a subscription that matches no topic is unchecked, and not unchanged" {
  subscribed: List<Text> = [
    "Home Assistant home/#",
    "gate yard/gate",
    "heat home/+/temp",
    "smoke yard/#",
    "smoke home/+/smoke",
  ]
  var editor = Editor(plan_of(["home/hall/temp", "yard/gate"], subscribed))
  expect editor.panel_rows("Listeners:")
    == ["Home unchecked", "smoke unchecked", "gate unchanged", "heat unchanged"]
  expect editor.shows("Listeners: 0 of 4 to rewrite, 2 unchecked")

  editor.press(down + move_to("house"))
  expect editor.panel_rows("Listeners:")
    == ["heat loses 1", "Home unchecked", "smoke unchecked", "gate unchanged"]
  expect editor.shows("Listeners: 1 of 4 to rewrite, 2 unchecked")
  expect editor.replacements() == ["heat: house/+/temp"]
}

test "replacements don't overlap if another set of as many wouldn't" {
  plan =
    plan_of(["d", "c/a/c", "c/b/c", "c/c", "c/c/a", "c/c/c"], ["panel c/#"], [move("d", "c/a")])
  expect not Editor(plan).shows("overlap")
  expect Editor(plan).replacements() == ["panel: c/+/+/# c/c"]
}

test "a long list of details scrolls, and starts at the top for the next listener" {
  known = List.filled_by(50, n => "a/{n.zero_pad(2)}")
  var editor = Editor(plan_of(known, ["first a/+", "second a/#"], [move("a", "b")]))
  editor.press(tab + tab + last_row)
  expect editor.shows("a/49 → b/49") and not editor.has_row("old a/+")
  editor.press(shift_tab + down)
  expect editor.has_row("old a/#")
}
