// Following, as the screen and the saved plan show it. decisions.tests has its rules one by one.
import ./helpers/editor { Editor }
import ./helpers/keys { down, move_to }
import ./helpers/sample_home { move, plan_of }
import ./moves { Move }
import ./plan_file

test "f turns drafts into followed sets, and pressing it again leaves no trace in the file" {
  var editor = Editor(
    plan_of(
      ["home/hall/temp", "home/kitchen/temp", "home/shed/temp", "home/shed/lamp"],
      ["heat home/+/temp", "panel home/#", "shed home/shed/#"],
      [move("home/shed", "garden/shed")],
    )
  )

  expect editor.replacements().has("panel: #") and not editor.shows("Following")
  file = plan_file.encode(editor.app.plan)
  editor.press("f")
  expect editor.replacements()
    == ["heat: garden/shed/temp home/+/temp", "panel: garden/shed/# home/#", "shed: garden/shed/#"]
  expect editor.listed_only().is_empty() and editor.shows("Following: 0 subscriptions flagged")
  editor.press("f")
  expect plan_file.encode(editor.app.plan) == file and not editor.shows("Following:")
}

test "a subscription with no known topic follows a move, and undo and redo leave the switch alone" {
  var editor = Editor.following(
    ["home/hall/temp"],
    ["heat home/+/temp", "smoke home/+/smoke", "yard yard/+/smoke"],
    [move("home", "house")],
  )
  expect editor.replacements() == ["heat: house/+/temp", "smoke: house/+/smoke"]
  expect editor.panel_rows("Listeners:") == ["heat loses 1", "smoke follows", "yard unchecked"]
  expect editor.shows("Listeners: 2 of 3 to rewrite, 1 unchecked")
  editor.press("u")
  expect editor.replacements().is_empty() and editor.shows("Following:")
  editor.press("fr")
  expect editor.replacements() == ["heat: house/+/temp"] and not editor.shows("Following:")
}

test "following a swap spells out a #, and gives the short names a pattern of their own" {
  editor = Editor.following(
    ["home/hall/temp", "home/hall/lamp", "home/shed/temp"],
    ["all home/#", "hall home/hall/#", "heat home/+/temp"],
    [Move.swap_levels(["home"], 1, 2)],
  )
  expect editor.replacements() == ["hall: home/+/hall/# home/hall", "heat: home/temp/+"]
  expect editor.panel_rows("Listeners:").has("all unchanged") and editor.listed_only().is_empty()
}

test "following a move of all topics leaves the broker's own, and what covers its set" {
  editor = Editor.following(
    ["$SYS/uptime", "old/home/temp", "old/shed/temp"],
    ["heat old/+/temp", "leak +/+/leak", "log #", "monitor $SYS/#"],
    [move("old", "home"), Move.move_branch([], ["site1"])],
  )
  expect editor.replacements() == ["heat: site1/home/+/temp", "leak: site1/+/+/leak"]
  expect editor.panel_rows("Listeners:")
    == ["heat loses 2", "leak follows", "log unchanged", "monitor unchanged"]
  expect editor.listed_only().is_empty()
}

test "it warns of a followed set that overlaps, and doesn't narrow it" {
  editor = Editor.following(["a/x/x", "a/x/y"], ["log +/x/+"], [Move.swap_levels(["a"], 1, 2)])
  expect editor.replacements() == ["log: +/x/+ a/+/x"]
  expect editor.shows("these overlap, so 1 topic may arrive twice")
}

test "a followed set that would gain a known topic gives way to a draft, which is flagged" {
  editor = Editor.following(
    ["plant/s1/temp", "plant/s2/temp", "lab/temp"],
    ["heat plant/+/temp"],
    [move("lab", "plant/lab")],
  )
  expect editor.replacements() == ["heat: plant/s1/temp plant/s2/temp"]
  expect editor.panel_rows("Listeners:") == ["heat gains 1 ?"]
  expect editor.listed_only() == ["heat plant/+/temp"]
  expect editor.has_row("? listed topics only: following would gain or lose a known topic")
}

test "a subscription that works but could miss a topic is flagged, until the branch moves back" {
  var editor = Editor.following(
    ["home/hall/smoke", "home/shed/temp"],
    ["hall home/hall/#", "smoke home/+/smoke"],
    [move("home/shed", "garden/shed")],
  )
  expect editor.replacements().is_empty() and editor.listed_only() == ["smoke home/+/smoke"]
  expect editor.panel_rows("Listeners:") == ["smoke unchanged ?", "hall unchanged"]
  expect editor.has_row(`? listed topics only: it doesn't cover "garden/shed/smoke"`)
  expect editor.shows("Following: 1 subscription flagged (?), right for the listed topics only")

  editor.make_move(move("garden/shed", "home/shed"))
  expect editor.listed_only().is_empty() and not editor.shows("?")
}

test "a subscription whose followed set has an empty pattern is left alone, and flagged" {
  editor = Editor.following(["a/b"], ["x a", "y a/#"], [Move.move_branch(["a"], [])])
  expect editor.replacements() == ["y: #"] and editor.listed_only() == ["x a"]
  expect editor.panel_rows("Listeners:") == ["y loses 1", "x unchecked ?"]
}

test "the details name the pattern of a followed set that the input files can't list" {
  var editor = Editor.following(["a/b"], ["x a"], [])
  editor.press(down + move_to(""))
  expect editor.shows("Done: move what's in a to the top.")
  expect editor.panel_rows("Listeners:") == ["x unchecked ?"]
  expect editor.shows(`listed topics only: the input files can't list ""`)
}

test "the move that takes a followed set over 64 patterns brings a draft and a flag" {
  known = List.filled_by(64, n => "a/{10 + n}/t")
  steps = List.filled_by(64, n => move("a/{10 + n}", "b/{10 + n}"))
  var editor = Editor.following(known, ["x a/+/t"], steps[..63])
  expect editor.shows("Following: 0 subscriptions flagged") and editor.listed_only().is_empty()
  editor.make_move(steps[63])
  expect editor.panel_rows("Listeners:") == ["x loses 64 ?"]
  expect editor.replacements() == ["x: b/+/t"] and editor.has_row("new b/+/t")
  expect editor.shows("listed topics only: following takes over 64 patterns")
}

test "80 columns have room for a count of many flagged subscriptions, and for every key" {
  subscribed = List.filled_by(1200, n => "alarm{n / 2} a/+/{n % 2}")
  editor =
    Editor.following(["a/x/0", "a/x/1", "a/y/t"], subscribed + ["log q"], [move("a/y", "b/y")])
  expect editor.shows(
    "Following: 1,200 subscriptions flagged (?), right for the listed topics only"
  )
  expect editor.has_row("m move s swap u undo r redo f follow t table w save e export q quit")
}
