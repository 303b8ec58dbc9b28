import json
import ./helpers/editor { Editor }
import ./helpers/keys { clear, down, enter, escape, first_row, move_to, swap_levels }
import ./helpers/sample_home { home_plan, move, plan_of }
import ./plan_file

test "m moves the selected branch to a path that's typed, and the cursor follows it" {
  var editor = Editor()
  editor.press(down + down + "m")
  expect editor.shows("Move home/hall (2 topics) to")
  editor.press(clear + "office/quiet room")
  expect editor.shows("→ office/quiet room/lamp") and editor.app.plan.moves.is_empty()
  editor.press(enter)
  expect editor.names()
    == ["office/quiet room/lamp", "office/quiet room/temp", "home/shed/temp", "office/desk/lamp"]
  expect editor.selected() == "office/quiet room" and editor.shows("lamp was home/hall/lamp")
  expect editor.has_row("lights gains 1")
}

test "a move that's refused changes nothing, and can be corrected" {
  var editor = Editor()
  editor.press(down + down + move_to("home/shed"))
  expect editor.shows("Refused: home/hall/temp and home/shed/temp would both be")  // It wraps here.
  expect editor.has_row("│ home/shed/temp. │")
  expect editor.app.plan.moves.is_empty() and editor.names() == Editor().names()
  editor.press("/")
  expect not editor.shows("Refused")
  editor.press(enter)
  expect editor.selected() == "home/shed/hall"
}

test "a move is refused if a name would begin with a space, but one may be inside it" {
  var editor = Editor(plan_of(["a/ b", "a/c"], []))
  editor.press(down + move_to(""))
  expect editor.shows("Refused: a/ b would have no usable name: it begins or ends with a")
  expect editor.app.plan.moves.is_empty() and editor.names() == ["a/ b", "a/c"]
  editor.press("z" + enter)
  expect editor.names() == ["z/ b", "z/c"]
}

test "a bad path, an unchanged one and Escape make no move" {
  var editor = Editor()
  editor.press(down + "m" + enter)
  expect editor.shows("wouldn't rename any topic")
  editor.press("/#" + enter)
  expect editor.shows("can't have + or #")
  editor.press(escape)
  expect editor.app.mode is :browsing and editor.app.plan.moves.is_empty()
}

test "s swaps the first two levels below the selected branch" {
  var editor = Editor()
  editor.press(down + "s")
  expect editor.has_row("[x] level 2 hall, shed") and editor.has_row("[x] level 3 lamp, temp")
  expect editor.shows("→ home/lamp/hall")
  editor.press(enter)
  expect editor.names()
    == ["home/lamp/hall", "home/temp/hall", "home/temp/shed", "office/desk/lamp"]
  expect editor.selected() == "home" and editor.has_row("new home/temp/+")
}

test "the swap's dialog shows a level's first four words, and the notices name the swap" {
  has_more = each(false, true)
  rooms = ["hall", "shed", "loft", "yard", "den"][..if has_more { 5 } else { 4 }]
  var editor = Editor(plan_of(rooms.map(room => "home/{room}/temp"), []))
  expect editor.shows("There are none.")
  editor.press(down + "s")
  expect editor.has_row("level 2 hall, shed, loft, yard{if has_more { ", …" } else { "" }} │")
  editor.press(enter)
  expect editor.shows("Done: swap levels 2 and 3 of home.")
  editor.press("u")
  expect editor.shows("Undone: swap levels 2 and 3 of home.")
}

test "Space marks another level, and the dialog says how many topics are too short" {
  var editor = Editor(plan_of(["a/b/c", "a/b"], []))
  editor.press("s")
  expect not editor.shows("Too short")
  editor.press(down + down + "  ")
  expect editor.has_row("[ ] level 2") and editor.shows("left in place: 1 topic")
  editor.press(enter)
  expect editor.names() == ["c/b/a", "a/b"]
}

test "a swap needs two levels below the branch" {
  var editor = Editor(plan_of(["a/b", "c"], []))
  editor.press(down + "s")
  expect editor.shows("needs two levels") and editor.app.mode is :browsing
}

test "a swap is refused if a name would end with a space" {
  var editor = Editor(plan_of(["a /x"], []))
  editor.press(swap_levels)
  expect editor.shows("Refused: a /x would have no usable name") and editor.names() == ["a /x"]
}

test "a move of all topics leaves the broker's own, which can still be moved by themselves" {
  var editor = Editor(
    plan_of(["$SYS/uptime", "home/hall/temp"], ["monitor $SYS/#", "log #", "heat home/+/temp"])
  )
  editor.press("msite1" + enter)
  expect editor.names() == ["$SYS/uptime", "site1/home/hall/temp"]
  expect json.parse(plan_file.encode(editor.app.plan)).at("names").items().count() == 1
  expect editor.has_row("monitor unchanged") and editor.has_row("log unchanged")
  expect editor.replacements() == ["heat: site1/home/+/temp"]

  editor.press(first_row + down + move_to("stats"))
  expect editor.names() == ["stats/uptime", "site1/home/hall/temp"]
  expect editor.replacements().has("monitor: stats/#")
}

test "a swap of all topics leaves the broker's own" {
  var editor = Editor(plan_of(["$SYS/broker/uptime", "home/hall/temp"], []))
  editor.press(swap_levels)
  expect editor.names() == ["$SYS/broker/uptime", "hall/home/temp"]
}

test "the broker's own topics still count for collisions" {
  var editor = Editor(plan_of(["$SYS/uptime", "uptime"], []))
  editor.press("m$SYS" + enter)
  expect editor.shows("Refused: $SYS/uptime and uptime would both be $SYS/uptime")
  expect editor.app.plan.moves.is_empty()
}

test "the dialogs for all topics don't count the broker's own, or take one for their example" {
  var editor = Editor(plan_of(["$SYS/broker/load/uptime", "home/hall/temp"], []))
  editor.press("msite1")
  expect editor.shows("Move all topics (1 topic) to") and editor.shows("→ site1/home/hall/temp")
  editor.press(escape + "s")
  expect editor.has_row("[x] level 1 home │") and not editor.shows("level 4")
  expect editor.shows("→ hall/home/temp")
}

test "t shows the table of old and new names" {
  var editor = Editor(home_plan([move("home/hall", "lobby")]))
  editor.press("t")
  expect editor.shows("2 topics renamed")
  expect editor.has_row("home/hall/lamp lobby/lamp") and editor.has_row("home/hall/temp lobby/temp")
  editor.press(escape)
  expect not editor.shows("Old name")
}

test "a name that's too long for its column of the table wraps, and isn't cut" {
  var editor = Editor(plan_of(["a"], [], [move("a", "long/".repeat(12) + "end")]))
  editor.press("t")
  expect editor.shows("/end")
}
