import json
import system { FakeDisk, FakeLog }
import ./helpers/editor { Editor }
import ./helpers/keys {
  clear, down, enter, escape, first_row, last_row, left, move_to, right, shift_tab, swap_levels,
  tab,
}
import ./helpers/sample_home { home_plan, move, plan_from_files, plan_of }
import ./model { Broker, SmallBroker }
import ./moves { Move }
import ./plan_file
import ./reports

with Fs, Disk, FileInfo, FileControl = FakeDisk.new(), Log = FakeLog.new()

test "a small tree starts open, with its branches in order and counted" {
  editor = Editor(plan_of(["b/y", "a", "b/x", "/z", "a/k"], []))
  rows = editor.screen.lines()[1..10].map(line => line.split_text("│").list()[1].trim())
  expect rows == ["▾ all topics 5", "▾ (empty) 1", "z", "▾ a • 2", "k", "▾ b 2", "x", "y", ""]
}

test "a large tree starts folded" {
  editor = Editor(plan_of(List.filled_by(100, n => "site/{n}"), []))
  expect editor.shows("▸ site 100") and editor.app.outline.row_count() == 2
}

test "Left folds a branch and then leaves it, and Right opens one and then enters it" {
  var editor = Editor()
  editor.press(down + down + left)
  expect editor.shows("▸ hall 2") and editor.selected() == "home/hall"
  editor.press(down + left + left)
  expect editor.selected() == "home"
  editor.press(right + right + right + right)
  expect editor.shows("▾ hall 2") and editor.selected() == "home/hall/lamp"
}

test "a renamed topic shows its old name" {
  editor = Editor(home_plan([move("home/shed", "home/yard")]))
  expect editor.shows("temp was home/shed/temp") and editor.shows("home 3 (1 renamed)")
}

test "listeners that would gain or lose come first, with their topics and replacements" {
  var editor = Editor(home_plan([move("home/shed", "office/shed")]))
  expect editor.shows("2 of 3 to rewrite")
  expect editor.app.ranking.value == [1, 2, 0]
  expect editor.has_row("heating loses 1")
    and editor.has_row("lights gains 1")
    and editor.has_row("archive unchanged")
  expect editor.has_row("old home/+/temp 2 topics") and editor.has_row("new +/+/temp 2 topics")
  expect editor.has_row("loses home/shed/temp → office/shed/temp")

  editor.press(tab + down)
  expect editor.has_row("keep home/hall/lamp 1 topic") and editor.has_row("new office/desk/#")
  expect editor.has_row("gains home/shed/temp → office/shed/temp") and not editor.shows("+/+/temp")
}

test "a listener whose topics only move between its subscriptions is rewritten too" {
  editor = Editor(plan_of(["a/x", "a/y", "b/z"], ["log a/+", "log b/+"], [move("a/y", "b/y")]))
  expect editor.has_row("log regrouped") and editor.has_row("new b/z")
}

test "it points out a subscription with no topics, and replacements that overlap" {
  expect Editor(plan_of(["a"], ["log b/#"])).has_row("keep b/# no known topic")
  expect Editor(plan_of(["a"], ["log b/#"], [move("a", "b")])).has_row("note unsubscribe")
  plan = plan_of(
    ["w/x", "w/y", "w/z", "w/b", "w/c", "b/y", "c/z"],
    ["log w/+"],
    [move("w/b", "b/x"), move("w/c", "c/x")],
  )
  expect Editor(plan).shows("these overlap, so 1 topic may arrive twice")
}

test "a listener's name may have spaces if a tab follows it" {
  var editor = Editor(plan_of(["home/hall/temp"], ["Home Assistant\thome/#", "heat\thome/+/temp"]))
  editor.press(down + move_to("house"))
  expect editor.replacements() == ["Home Assistant: house/#", "heat: house/+/temp"]
  expect editor.has_row("Home Assistant loses 1") and not editor.shows("unchecked")
}

test "a listener with a subscription that matches no topic is unchecked, and not unchanged" {
  subscribed: List<Text> = [
    "Home Assistant home/#",
    "gate yard/gate",
    "heat home/+/temp",
    "smoke yard/#",
    "smoke home/+/smoke",
  ]
  var editor = Editor(plan_of(["home/hall/temp", "yard/gate"], subscribed))
  expect editor.panel_rows("Listeners:")
    == ["Home unchecked", "smoke unchecked", "gate unchanged", "heat unchanged"]
  expect editor.shows("Listeners: 0 of 4 to rewrite, 2 unchecked")

  editor.press(down + move_to("house"))
  expect editor.panel_rows("Listeners:")
    == ["heat loses 1", "Home unchecked", "smoke unchecked", "gate unchanged"]
  expect editor.shows("Listeners: 1 of 4 to rewrite, 2 unchecked")
  expect editor.replacements() == ["heat: house/+/temp"]
}

test "replacements don't overlap if another set of as many wouldn't" {
  plan =
    plan_of(["d", "c/a/c", "c/b/c", "c/c", "c/c/a", "c/c/c"], ["panel c/#"], [move("d", "c/a")])
  expect not Editor(plan).shows("overlap")
  expect Editor(plan).replacements() == ["panel: c/+/+/# c/c"]
}

test "a long list of details scrolls, and starts at the top for the next listener" {
  known = List.filled_by(50, n => "a/{n.zero_pad(2)}")
  var editor = Editor(plan_of(known, ["first a/+", "second a/#"], [move("a", "b")]))
  editor.press(tab + tab + last_row)
  expect editor.shows("a/49 → b/49") and not editor.has_row("old a/+")
  editor.press(shift_tab + down)
  expect editor.has_row("old a/#")
}

test "m moves the selected branch to a path that's typed, and the cursor follows it" {
  var editor = Editor()
  editor.press(down + down + "m")
  expect editor.shows("Move home/hall (2 topics) to")
  editor.press(clear + "office/quiet room")
  expect editor.shows("→ office/quiet room/lamp") and editor.app.plan.moves.is_empty()
  editor.press(enter)
  expect editor.names()
    == ["office/quiet room/lamp", "office/quiet room/temp", "home/shed/temp", "office/desk/lamp"]
  expect editor.selected() == "office/quiet room" and editor.shows("lamp was home/hall/lamp")
  expect editor.has_row("lights gains 1")
}

test "a move that's refused changes nothing, and can be corrected" {
  var editor = Editor()
  editor.press(down + down + move_to("home/shed"))
  expect editor.shows("Refused: home/hall/temp and home/shed/temp would both be")  // It wraps here.
  expect editor.has_row("│ home/shed/temp. │")
  expect editor.app.plan.moves.is_empty() and editor.names() == Editor().names()
  editor.press("/")
  expect not editor.shows("Refused")
  editor.press(enter)
  expect editor.selected() == "home/shed/hall"
}

test "a move is refused if a name would begin with a space, but one may be inside it" {
  var editor = Editor(plan_of(["a/ b", "a/c"], []))
  editor.press(down + move_to(""))
  expect editor.shows("Refused: a/ b would have no usable name: it begins or ends with a")
  expect editor.app.plan.moves.is_empty() and editor.names() == ["a/ b", "a/c"]
  editor.press("z" + enter)
  expect editor.names() == ["z/ b", "z/c"]
}

test "a swap is refused if a name would end with a space" {
  var editor = Editor(plan_of(["a /x"], []))
  editor.press(swap_levels)
  expect editor.shows("Refused: a /x would have no usable name") and editor.names() == ["a /x"]
}

test "a bad path, an unchanged one and Escape make no move" {
  var editor = Editor()
  editor.press(down + "m" + enter)
  expect editor.shows("wouldn't rename any topic")
  editor.press("/#" + enter)
  expect editor.shows("can't have + or #")
  editor.press(escape)
  expect editor.app.mode is :browsing and editor.app.plan.moves.is_empty()
}

test "u undoes a move, and r redoes it until another is made" {
  var editor = Editor()
  editor.press(down + "ms" + enter + "u")
  expect editor.names() == Editor().names()
    and editor.selected() == "home"
    and editor.shows("0 of 3 to rewrite")
  editor.press("u")
  expect editor.shows("nothing to undo")
  editor.press("r")
  expect editor.selected() == "homes" and editor.shows("2 of 3 to rewrite")
  editor.press("umx" + enter + "r")
  expect editor.shows("nothing to redo") and editor.app.plan.moves == [move("home", "homex")]
}

test "s swaps the first two levels below the selected branch" {
  var editor = Editor()
  editor.press(down + "s")
  expect editor.has_row("[x] level 2 hall, shed") and editor.has_row("[x] level 3 lamp, temp")
  expect editor.shows("→ home/lamp/hall")
  editor.press(enter)
  expect editor.names()
    == ["home/lamp/hall", "home/temp/hall", "home/temp/shed", "office/desk/lamp"]
  expect editor.selected() == "home" and editor.has_row("new home/temp/+")
}

test "Space marks another level, and the dialog says how many topics are too short" {
  var editor = Editor(plan_of(["a/b/c", "a/b"], []))
  editor.press("s")
  expect not editor.shows("Too short")
  editor.press(down + down + "  ")
  expect editor.has_row("[ ] level 2") and editor.shows("left in place: 1 topic")
  editor.press(enter)
  expect editor.names() == ["c/b/a", "a/b"]
}

test "a swap needs two levels below the branch" {
  var editor = Editor(plan_of(["a/b", "c"], []))
  editor.press(down + "s")
  expect editor.shows("needs two levels") and editor.app.mode is :browsing
}

test "a move of all topics leaves the broker's own, which can still be moved by themselves" {
  var editor = Editor(
    plan_of(["$SYS/uptime", "home/hall/temp"], ["monitor $SYS/#", "log #", "heat home/+/temp"])
  )
  editor.press("msite1" + enter)
  expect editor.names() == ["$SYS/uptime", "site1/home/hall/temp"]
  expect json.parse(plan_file.encode(editor.app.plan)).at("names").items().count() == 1
  expect editor.has_row("monitor unchanged") and editor.has_row("log unchanged")
  expect editor.replacements() == ["heat: site1/home/+/temp"]

  editor.press(first_row + down + move_to("stats"))
  expect editor.names() == ["stats/uptime", "site1/home/hall/temp"]
  expect editor.replacements().has("monitor: stats/#")
}

test "a swap of all topics leaves the broker's own" {
  var editor = Editor(plan_of(["$SYS/broker/uptime", "home/hall/temp"], []))
  editor.press(swap_levels)
  expect editor.names() == ["$SYS/broker/uptime", "hall/home/temp"]
}

test "the broker's own topics still count for collisions" {
  var editor = Editor(plan_of(["$SYS/uptime", "uptime"], []))
  editor.press("m$SYS" + enter)
  expect editor.shows("Refused: $SYS/uptime and uptime would both be $SYS/uptime")
  expect editor.app.plan.moves.is_empty()
}

test "the dialogs for all topics don't count the broker's own, or take one for their example" {
  var editor = Editor(plan_of(["$SYS/broker/load/uptime", "home/hall/temp"], []))
  editor.press("msite1")
  expect editor.shows("Move all topics (1 topic) to") and editor.shows("→ site1/home/hall/temp")
  editor.press(escape + "s")
  expect editor.has_row("[x] level 1 home │") and not editor.shows("level 4")
  expect editor.shows("→ hall/home/temp")
}

test "the plan is unsaved whenever its moves aren't those that were saved" {
  var editor = Editor()
  for (keys, is_unsaved) in [
    ("", false),
    (swap_levels, true),
    ("u", false),
    ("rw", false),
    ("u", true),
  ] {
    editor.press(keys)
    expect editor.shows("unsaved") == is_unsaved
  }
}

test "q asks before it drops unsaved moves" {
  var editor = Editor()
  editor.press(swap_levels + "qq")
  expect editor.shows("isn't saved") and not editor.session.has_quit()
  editor.press(escape + "d")
  expect not editor.shows("isn't saved") and not editor.session.has_quit()
  answer = each("w", "d")
  editor.press("q" + answer)
  expect editor.session.has_quit() and editor.app.is_unsaved() == (answer == "d")
}

test "t shows the table of old and new names" {
  var editor = Editor(home_plan([move("home/hall", "lobby")]))
  editor.press("t")
  expect editor.shows("2 topics renamed")
  expect editor.has_row("home/hall/lamp lobby/lamp") and editor.has_row("home/hall/temp lobby/temp")
  editor.press(escape)
  expect not editor.shows("Old name")
}

test "f turns drafts into followed sets, and pressing it again leaves no trace in the file" {
  var editor = Editor(
    plan_of(
      ["home/hall/temp", "home/kitchen/temp", "home/shed/temp", "home/shed/lamp"],
      ["heat home/+/temp", "panel home/#", "shed home/shed/#"],
      [move("home/shed", "garden/shed")],
    )
  )

  expect editor.replacements().has("panel: #") and not editor.shows("Following")
  file = plan_file.encode(editor.app.plan)
  editor.press("f")
  expect editor.replacements()
    == ["heat: garden/shed/temp home/+/temp", "panel: garden/shed/# home/#", "shed: garden/shed/#"]
  expect editor.listed_only().is_empty() and editor.shows("Following: 0 subscriptions flagged")
  editor.press("f")
  expect plan_file.encode(editor.app.plan) == file and not editor.shows("Following:")
}

test "a subscription with no known topic follows a move, and undo and redo leave the switch alone" {
  var editor = Editor.following(
    ["home/hall/temp"],
    ["heat home/+/temp", "smoke home/+/smoke", "yard yard/+/smoke"],
    [move("home", "house")],
  )
  expect editor.replacements() == ["heat: house/+/temp", "smoke: house/+/smoke"]
  expect editor.panel_rows("Listeners:") == ["heat loses 1", "smoke follows", "yard unchecked"]
  expect editor.shows("Listeners: 2 of 3 to rewrite, 1 unchecked")
  editor.press("u")
  expect editor.replacements().is_empty() and editor.shows("Following:")
  editor.press("fr")
  expect editor.replacements() == ["heat: house/+/temp"] and not editor.shows("Following:")
}

test "following a swap spells out a #, and gives the short names a pattern of their own" {
  editor = Editor.following(
    ["home/hall/temp", "home/hall/lamp", "home/shed/temp"],
    ["all home/#", "hall home/hall/#", "heat home/+/temp"],
    [Move.swap_levels(["home"], 1, 2)],
  )
  expect editor.replacements() == ["hall: home/+/hall/# home/hall", "heat: home/temp/+"]
  expect editor.panel_rows("Listeners:").has("all unchanged") and editor.listed_only().is_empty()
}

test "a followed set that would gain a known topic gives way to a draft, which is flagged" {
  editor = Editor.following(
    ["plant/s1/temp", "plant/s2/temp", "lab/temp"],
    ["heat plant/+/temp"],
    [move("lab", "plant/lab")],
  )
  expect editor.replacements() == ["heat: plant/s1/temp plant/s2/temp"]
  expect editor.panel_rows("Listeners:") == ["heat gains 1 ?"]
  expect editor.listed_only() == ["heat plant/+/temp"]
  expect editor.has_row("? listed topics only: following would gain or lose a known topic")
}

test "a subscription that works but could miss a topic is flagged, until the branch moves back" {
  var editor = Editor.following(
    ["home/hall/smoke", "home/shed/temp"],
    ["hall home/hall/#", "smoke home/+/smoke"],
    [move("home/shed", "garden/shed")],
  )
  expect editor.replacements().is_empty() and editor.listed_only() == ["smoke home/+/smoke"]
  expect editor.panel_rows("Listeners:") == ["smoke unchanged ?", "hall unchanged"]
  expect editor.has_row(`? listed topics only: it doesn't cover "garden/shed/smoke"`)
  expect editor.shows("Following: 1 subscription flagged (?), right for the listed topics only")

  editor.make_move(move("garden/shed", "home/shed"))
  expect editor.listed_only().is_empty() and not editor.shows("?")
}

test "following a move of all topics leaves the broker's own, and what covers its set" {
  editor = Editor.following(
    ["$SYS/uptime", "old/home/temp", "old/shed/temp"],
    ["heat old/+/temp", "leak +/+/leak", "log #", "monitor $SYS/#"],
    [move("old", "home"), Move.move_branch([], ["site1"])],
  )
  expect editor.replacements() == ["heat: site1/home/+/temp", "leak: site1/+/+/leak"]
  expect editor.panel_rows("Listeners:")
    == ["heat loses 2", "leak follows", "log unchanged", "monitor unchanged"]
  expect editor.listed_only().is_empty()
}

test "a subscription whose followed set has an empty pattern is left alone, and flagged" {
  editor = Editor.following(["a/b"], ["x a", "y a/#"], [Move.move_branch(["a"], [])])
  expect editor.replacements() == ["y: #"] and editor.listed_only() == ["x a"]
  expect editor.panel_rows("Listeners:") == ["y loses 1", "x unchecked ?"]
}

test "it warns of a followed set that overlaps, and doesn't narrow it" {
  editor = Editor.following(["a/x/x", "a/x/y"], ["log +/x/+"], [Move.swap_levels(["a"], 1, 2)])
  expect editor.replacements() == ["log: +/x/+ a/+/x"]
  expect editor.shows("these overlap, so 1 topic may arrive twice")
}

test "80 columns have room for a count of many flagged subscriptions, and for every key" {
  subscribed = List.filled_by(1200, n => "alarm{n / 2} a/+/{n % 2}")
  editor =
    Editor.following(["a/x/0", "a/x/1", "a/y/t"], subscribed + ["log q"], [move("a/y", "b/y")])
  expect editor.shows(
    "Following: 1,200 subscriptions flagged (?), right for the listed topics only"
  )
  expect editor.has_row("m move s swap u undo r redo f follow t table w save e export q quit")
}

test "switching following is a change to be saved, until it's switched back" {
  var editor = Editor()
  for (keys, is_unsaved) in [("f", true), ("u", true), ("f", false), ("fw", false), ("f", true)] {
    editor.press(keys)
    expect editor.shows("unsaved") == is_unsaved
  }
}

table Stroke         | keys: Str {
  next_row           | down
  last_row           | last_row
  first_row          | first_row
  fold               | left
  unfold             | right
  next_panel         | tab
  move_to_top        | move_to("")
  move_to_home       | move_to("home")
  move_into_office   | move_to("office/")
  move_to_root_slash | move_to("/")
  start_swap         | "s"
  mark               | " "
  enter              | enter
  cancel             | escape
  undo               | "u"
  redo               | "r"
  table_of_names     | "t"
  switch_following   | "f"
}

test "whatever is pressed, at any size, undoing every move brings back the names" (
  strokes: [Stroke; 25],
  columns: u8,
  rows: u8,
) {
  set_time_limit(120s)
  var editor = Editor()
  editor.session.resize((columns, rows))
  for stroke in strokes {
    editor.press(stroke.keys)
    expect editor.app.plan.topics.names == home_plan(editor.app.plan.moves).topics.names
    expect editor.app.outline.node_at(0).topic_count == 4
    expect editor.app.selected_listener() is some(position)
      and editor.app.details.value == reports.details(editor.app.plan, position)
  }

  editor.press(escape + "u".repeat(strokes.size))
  if editor.app.plan.is_following { editor.press("f") }
  expect editor.names() == Editor().names() and not editor.app.is_unsaved()
}

// Returns the rows that the details should have for the topics that a listener gains or loses.
fn stakes(broker: Broker, listener: Str) -> List<Text> {
  broker.topics.filter_map(topic => {
    match (broker.gets(listener, topic.old_path), broker.gets(listener, topic.new_path)) {
      (true, false) => some("loses {topic.old_path} → {topic.new_path}")
      (false, true) => some("gains {topic.old_path} → {topic.new_path}")
      else => none
    }
  })
}

fn expected_verdict(broker: Broker, listener: Str, is_following: Bool) -> Text {
  var verdicts = List<Text>()
  for verb in ["loses", "gains"] {
    count = stakes(broker, listener).count(row => row.starts_with(verb))
    if count > 0 { verdicts.push("{verb} {count}") }
  }

  if not verdicts.is_empty() { return verdicts.join(" ") }
  own = broker.subscriptions.filter(((name, _)) => name == listener)
  if own.any(((_, pattern)) => broker.must_change(pattern)) { return "regrouped" }
  if is_following and own.any(((_, pattern)) => broker.fate(pattern) is :followed(_)) {
    return "follows"
  }

  if own.all(((_, pattern)) => broker.has_topic_for(pattern)) { "unchanged" } else { "unchecked" }
}

// Returns the rows that the details should begin with, for a listener's replacements in this file.
fn saved_patterns(file: Str, listener: Str) -> List<Text> {
  var rows = List<Text>()
  for row in json.parse(file).at("replacements").items() {
    if row.at("listener").text() != listener { continue }
    rows.push("old {row.at("old").text()} ")
    for pattern in row.at("new").items() { rows.push("new {pattern.text()} ") }
  }

  rows
}

test "the screen has the model's gains and losses, and the patterns that are saved" (
  small: SmallBroker,
) {
  set_time_limit(120s)
  broker = small.broker()
  var editor = Editor(plan_from_files(broker.topics_text, broker.subscriptions_text))

  // No row wraps at this width, though four moves can give a name 20 words of 7 columns.
  editor.session.resize((340, 100))
  for step in broker.moves { editor.app.make_move(step) }
  is_following = each(false, true)
  editor.press(if is_following { "f" + tab } else { tab })

  flagged =
    broker.subscriptions.filter(((_, pattern)) => is_following and broker.fate(pattern) is :flagged)
  expect editor.shows("Following: {flagged.size} subscription") == is_following
  doubted = Set.of(flagged.map(((name, _)) => copy name))
  listeners = Set.of(broker.subscriptions.map(((name, _)) => copy name)).keys().sorted_by(name => {
    verdict = expected_verdict(broker, name, is_following)
    (verdict == "unchanged", verdict == "unchecked", not doubted.has(name), name[..])
  })

  expect editor.panel_rows("Listeners:") == listeners.map(name => {
    mark = if doubted.has(name) { " ?" } else { "" }
    "{name} {expected_verdict(broker, name, is_following)}{mark}"
  })

  unchecked = listeners.count(name => expected_verdict(broker, name, is_following) == "unchecked")
  unchanged = listeners.count(name => expected_verdict(broker, name, is_following) == "unchanged")
  title = "Listeners: {listeners.size - unchecked - unchanged} of {listeners.size} to rewrite"
  expect editor.shows(if unchecked > 0 { "{title}, {unchecked} unchecked " } else { "{title} " })

  file = plan_file.encode(editor.app.plan)
  for name in listeners {
    details = editor.panel_rows("Subscriptions of {name}")
    expect details.filter(line => line.starts_with("gains ") or line.starts_with("loses ")).sorted()
      == stakes(broker, name).sorted()

    marked = List.filled_by(details.size, at => at).filter(at => details[at].starts_with("? "))
    own_flagged = flagged.filter(((listener, _)) => listener == name)
    expect marked.size == own_flagged.size
    for at, (_, pattern) in own_flagged {
      expect details[marked[at] - 1].cut(' ').1 is some(rest) and rest.starts_with("{pattern} ")
    }

    shown = details.filter(line => line.starts_with("old ") or line.starts_with("new "))
    saved = saved_patterns(file, name)
    expect shown.size == saved.size
    for at, line in shown { expect line.starts_with(saved[at]) }
    editor.press(down)
  }

  editor.press("t")
  renamed = broker.topics.filter(topic => topic.old_path != topic.new_path)
  expect editor.shows(" {renamed.size.with_noun("topic", "topics")} renamed")
  expect renamed.all(topic => editor.has_row("│ {topic.old_path} {topic.new_path} │"))
}

test "a name that's too long for its column of the table wraps, and isn't cut" {
  var editor = Editor(plan_of(["a"], [], [move("a", "long/".repeat(12) + "end")]))
  editor.press("t")
  expect editor.shows("/end")
}

test "the swap's dialog shows a level's first four words, and the notices name the swap" {
  has_more = each(false, true)
  rooms = ["hall", "shed", "loft", "yard", "den"][..if has_more { 5 } else { 4 }]
  var editor = Editor(plan_of(rooms.map(room => "home/{room}/temp"), []))
  expect editor.shows("There are none.")
  editor.press(down + "s")
  expect editor.has_row("level 2 hall, shed, loft, yard{if has_more { ", …" } else { "" }} │")
  editor.press(enter)
  expect editor.shows("Done: swap levels 2 and 3 of home.")
  editor.press("u")
  expect editor.shows("Undone: swap levels 2 and 3 of home.")
}

test "the details name the pattern of a followed set that the input files can't list" {
  var editor = Editor.following(["a/b"], ["x a"], [])
  editor.press(down + move_to(""))
  expect editor.shows("Done: move what's in a to the top.")
  expect editor.panel_rows("Listeners:") == ["x unchecked ?"]
  expect editor.shows(`listed topics only: the input files can't list ""`)
}

test "the move that takes a followed set over 64 patterns brings a draft and a flag" {
  known = List.filled_by(64, n => "a/{10 + n}/t")
  steps = List.filled_by(64, n => move("a/{10 + n}", "b/{10 + n}"))
  var editor = Editor.following(known, ["x a/+/t"], steps[..63])
  expect editor.shows("Following: 0 subscriptions flagged") and editor.listed_only().is_empty()
  editor.make_move(steps[63])
  expect editor.panel_rows("Listeners:") == ["x loses 64 ?"]
  expect editor.replacements() == ["x: b/+/t"] and editor.has_row("new b/+/t")
  expect editor.shows("listed topics only: following takes over 64 patterns")
}
