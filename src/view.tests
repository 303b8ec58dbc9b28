// A Session runs the view with no terminal.
import ./plans { Plan }
import ./sample_home { home_plan, move, plan_of }

const down = "\x1b[B"
const right = "\x1b[C"
const left = "\x1b[D"

type Editor { app: App, session: ui.Session, frame: tui.Frame }

fn render(edit session: ui.Session, edit app: App) -> tui.Frame {
  session.render((edit provider) => with ui.View = edit provider { show(edit app) })
}

fn Editor.new(plan: Plan = home_plan()) -> Editor {
  var app = App.new(plan), session = ui.Session.new((80, 24))
  frame = render(edit session, edit app)
  Editor { app, session, frame }
}

fn Editor.press(edit self, keys: Str) {
  @session.send_keys(keys, uses_alt: false)
  @frame = render(edit @session, edit @app)
}

fn Editor.shows(self, text: Str) -> Bool { @frame.text().contains(text) }

fn Editor.selected(self) -> Text { names.spell(@app.outline.branch(@app.outline.selected())) }

test "a small tree starts open, with its branches in order and counted" {
  editor = Editor(plan_of("b/y\na\nb/x\n/z\na/k", ""))
  rows = editor.frame.text().lines()[1..10].map(line => line.split_text("│").list()[1].trim())
  expect rows == ["▾ all topics 5", "▾ (empty) 1", "z", "▾ a • 2", "k", "▾ b 2", "x", "y", ""]
}

test "a large tree starts folded" {
  editor = Editor(plan_of(List.filled_by(100, n => "site/{n}").join("\n"), ""))
  expect editor.shows("▸ site 100") and editor.app.outline.row_count() == 2
}

test "Left folds a branch and then leaves it, and Right opens one and then enters it" {
  var editor = Editor()
  editor.press(down + down + left)
  expect editor.shows("▸ hall 2") and editor.selected() == "home/hall"
  editor.press(down + left + left)
  expect editor.selected() == "home"
  editor.press(right + right + right + right)
  expect editor.shows("▾ hall 2") and editor.selected() == "home/hall/lamp"
}

test "a renamed topic shows its old name" {
  editor = Editor(home_plan([move("home/shed", "home/yard")]))
  expect editor.shows("temp was home/shed/temp") and editor.shows("home 3 (1 renamed)")
}
