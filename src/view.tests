// The screen as a whole. Each panel's and dialog's own tests are beside its code.
import json
import ./helpers/editor { Editor }
import ./helpers/keys { down, enter, escape, first_row, last_row, left, move_to, right, tab }
import ./helpers/sample_home { home_plan, move, plan_from_files }
import ./model { Broker, SmallBroker }
import ./plan_file
import ./reports

table Stroke         | keys: Str {
  next_row           | down
  last_row           | last_row
  first_row          | first_row
  fold               | left
  unfold             | right
  next_panel         | tab
  move_to_top        | move_to("")
  move_to_home       | move_to("home")
  move_into_office   | move_to("office/")
  move_to_root_slash | move_to("/")
  start_swap         | "s"
  mark               | " "
  enter              | enter
  cancel             | escape
  undo               | "u"
  redo               | "r"
  table_of_names     | "t"
  switch_following   | "f"
}

// Returns the rows that the details should have for the topics that a listener gains or loses.
fn stakes(broker: Broker, listener: Str) -> List<Text> {
  broker.topics.filter_map(topic => {
    match (broker.gets(listener, topic.old_path), broker.gets(listener, topic.new_path)) {
      (true, false) => some("loses {topic.old_path} → {topic.new_path}")
      (false, true) => some("gains {topic.old_path} → {topic.new_path}")
      else => none
    }
  })
}

fn expected_verdict(broker: Broker, listener: Str, is_following: Bool) -> Text {
  var verdicts = List<Text>()
  for verb in ["loses", "gains"] {
    count = stakes(broker, listener).count(row => row.starts_with(verb))
    if count > 0 { verdicts.push("{verb} {count}") }
  }

  if not verdicts.is_empty() { return verdicts.join(" ") }
  own = broker.subscriptions.filter(((name, _)) => name == listener)
  if own.any(((_, pattern)) => broker.must_change(pattern)) { return "regrouped" }
  if is_following and own.any(((_, pattern)) => broker.fate(pattern) is :followed(_)) {
    return "follows"
  }

  if own.all(((_, pattern)) => broker.has_topic_for(pattern)) { "unchanged" } else { "unchecked" }
}

// Returns the rows that the details should begin with, for a listener's replacements in this file.
fn saved_patterns(file: Str, listener: Str) -> List<Text> {
  var rows = List<Text>()
  for row in json.parse(file).at("replacements").items() {
    if row.at("listener").text() != listener { continue }
    rows.push("old {row.at("old").text()} ")
    for pattern in row.at("new").items() { rows.push("new {pattern.text()} ") }
  }

  rows
}

test "u undoes a move, and r redoes it until another is made" {
  var editor = Editor()
  editor.press(down + "ms" + enter + "u")
  expect editor.names() == Editor().names()
    and editor.selected() == "home"
    and editor.shows("0 of 3 to rewrite")
  editor.press("u")
  expect editor.shows("nothing to undo")
  editor.press("r")
  expect editor.selected() == "homes" and editor.shows("2 of 3 to rewrite")
  editor.press("umx" + enter + "r")
  expect editor.shows("nothing to redo") and editor.app.plan.moves == [move("home", "homex")]
}

test "whatever is pressed, at any size, undoing every move brings back the names" (
  strokes: [Stroke; 25],
  columns: u8,
  rows: u8,
) {
  set_time_limit(120s)
  var editor = Editor()
  editor.session.resize((columns, rows))
  for stroke in strokes {
    editor.press(stroke.keys)
    expect editor.app.plan.topics.names == home_plan(editor.app.plan.moves).topics.names
    expect editor.app.outline.node_at(0).topic_count == 4
    expect editor.app.selected_listener() is some(position)
      and editor.app.details.value == reports.details(editor.app.plan, position)
  }

  editor.press(escape + "u".repeat(strokes.size))
  if editor.app.plan.is_following { editor.press("f") }
  expect editor.names() == Editor().names() and not editor.app.is_unsaved()
}

test "the screen has the model's gains and losses, and the patterns that are saved" (
  small: SmallBroker,
) {
  set_time_limit(120s)
  broker = small.broker()
  var editor = Editor(plan_from_files(broker.topics_text, broker.subscriptions_text))

  // No row wraps at this width, though four moves can give a name 20 words of 7 columns.
  editor.session.resize((340, 100))
  for step in broker.moves { editor.app.make_move(step) }
  is_following = each(false, true)
  editor.press(if is_following { "f" + tab } else { tab })

  flagged =
    broker.subscriptions.filter(((_, pattern)) => is_following and broker.fate(pattern) is :flagged)
  expect editor.shows("Following: {flagged.size} subscription") == is_following
  doubted = Set.of(flagged.map(((name, _)) => copy name))
  listeners = Set.of(broker.subscriptions.map(((name, _)) => copy name)).keys().sorted_by(name => {
    verdict = expected_verdict(broker, name, is_following)
    (verdict == "unchanged", verdict == "unchecked", not doubted.has(name), name[..])
  })

  expect editor.panel_rows("Listeners:") == listeners.map(name => {
    mark = if doubted.has(name) { " ?" } else { "" }
    "{name} {expected_verdict(broker, name, is_following)}{mark}"
  })

  unchecked = listeners.count(name => expected_verdict(broker, name, is_following) == "unchecked")
  unchanged = listeners.count(name => expected_verdict(broker, name, is_following) == "unchanged")
  title = "Listeners: {listeners.size - unchecked - unchanged} of {listeners.size} to rewrite"
  expect editor.shows(if unchecked > 0 { "{title}, {unchecked} unchecked " } else { "{title} " })

  file = plan_file.encode(editor.app.plan)
  for name in listeners {
    details = editor.panel_rows("Subscriptions of {name}")
    expect details.filter(line => line.starts_with("gains ") or line.starts_with("loses ")).sorted()
      == stakes(broker, name).sorted()

    marked = List.filled_by(details.size, at => at).filter(at => details[at].starts_with("? "))
    own_flagged = flagged.filter(((listener, _)) => listener == name)
    expect marked.size == own_flagged.size
    for at, (_, pattern) in own_flagged {
      expect details[marked[at] - 1].cut(' ').1 is some(rest) and rest.starts_with("{pattern} ")
    }

    shown = details.filter(line => line.starts_with("old ") or line.starts_with("new "))
    saved = saved_patterns(file, name)
    expect shown.size == saved.size
    for at, line in shown { expect line.starts_with(saved[at]) }
    editor.press(down)
  }

  editor.press("t")
  renamed = broker.topics.filter(topic => topic.old_path != topic.new_path)
  expect editor.shows(" {renamed.size.with_noun("topic", "topics")} renamed")
  expect renamed.all(topic => editor.has_row("│ {topic.old_path} {topic.new_path} │"))
}
