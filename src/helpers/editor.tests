// Runs the view with no terminal. Its saves and exports are the real ones, so a test that makes one
// needs a fake disk.
import json
import extra/term_ui as ui
import ../app { App }
import ../exporting
import ../moves { Move }
import ../names
import ../plan_file
import ../plans { Plan }
import ../saving
import ../view
import ./sample_home { home_plan, plan_of }

pub data Editor { app: App, session: ui.Session, screen: Text = "" }

pub fn Editor.new(plan: Plan = home_plan()) -> Editor { Editor.of(App.new(plan)) }

pub fn Editor.of(take app: App) -> Editor {
  var editor = Editor { app, session: ui.Session.new((80, 24)) }
  editor.render()
  editor
}

// Starts an editor, switches following on, and makes the moves.
pub fn Editor.following(known: [Text], subscribed: [Text], steps: [Move]) -> Editor {
  var editor = Editor(plan_of(known, subscribed))
  editor.press("f")
  for step in steps { editor.make_move(step) }
  editor
}

pub fn Editor.press(edit self, keys: Str) {
  @session.send_keys(keys, uses_alt: false)
  @render()
}

// Makes a move without going through its dialog.
pub fn Editor.make_move(edit self, move: Move) {
  @app.make_move(move)
  @render()
}

fn Editor.render(edit self) {
  frame = @session.render((edit provider) => with ui.View = edit provider {
    view.show(
      edit @app,
      (edit current) => saving.save(edit current, sample_home.files()),
      (edit current) => exporting.export(edit current, sample_home.files()),
    )
  })

  @screen = frame.text()
}

pub fn Editor.shows(self, text: Str) -> Bool { @screen.contains(text) }

// Returns true if a row has these words, however they're spaced.
pub fn Editor.has_row(self, words: Str) -> Bool {
  @screen.lines().any(line => line.words().list().join(" ").contains(words))
}

// Returns the rows of the panel that has this title, with single spaces between their words.
pub fn Editor.panel_rows(self, title: Str) -> List<Text> {
  lines = @screen.lines().map(line => copy line)
  top = lines.find_where(line => line.contains(title)) else return []
  var rows = List<Text>()
  for line in lines[top + 1..] {
    cells = line.split_text("│").list()
    if cells.size < 3 { break }
    row = cells[cells.size - 2].words().list().join(" ")
    if not row.is_empty() { rows.push(row) }
  }

  rows
}

pub fn Editor.names(self) -> List<Text> { @app.plan.topics.names.map(name => names.spell(name)) }

pub fn Editor.selected(self) -> Text { names.spell(@app.outline.branch(@app.outline.selected())) }

// Returns the replacements that would be saved, each as "listener: new patterns".
pub fn Editor.replacements(self) -> List<Text> {
  var rows = List<Text>()
  for row in json.parse(plan_file.encode(@app.plan)).at("replacements").items() {
    rows.push("{row.at("listener").text()}: {row.at("new").decode<List<Text>>().join(" ")}")
  }

  rows
}

// Returns the rows that would be saved in listed_only, each as "listener old pattern".
pub fn Editor.listed_only(self) -> List<Text> {
  file = json.parse(plan_file.encode(@app.plan))
  file.at("listed_only").items().map(row => "{row.at("listener").text()} {row.at("old").text()}")
}
