// The dialogs that open over the panels.
import extra/term_ui as ui
import ./app { App }
import ./forms { MoveForm }
import ./moves { Move }
import ./names
import ./styles

const width = ui.Length.percent(90)

pub fn show(edit app: App) {
  match app.mode {
    :browsing => {}
    :moving(form) => move_dialog(edit app, form)
  }
}

fn move_dialog(edit app: App, take form: MoveForm) {
  title =
    "Move {names.spell_branch(form.from)} ({form.topic_count.with_noun("topic", "topics")}) to"
  ui.dialog("move", title, width: width, () => {
    before = copy form.typed
    is_entered = ui.text_input("path", edit form.typed, placeholder: "the top of the tree")
    if form.typed != before { app.open(:moving(form)) }
    ui.separator()
    move = form.move() catch problem {
      ui.text("That can't be a path: {problem.message}.", style: styles.removed)
      return dialog_keys(edit app, "")
    }

    example(form.example, move)
    if is_entered { app.make_move(move) }
    dialog_keys(edit app, "Enter move  Ctrl-U clear  PATH/ moves into PATH")
  })
}

fn example(name: [Text], move: Move) {
  ui.text("  {names.spell(name)}", style: styles.muted)
  ui.text("→ {names.spell(move.rename(name))}", style: styles.changed)
}

// Shows why the last try failed, and the keys.
fn dialog_keys(edit app: App, help: Str) {
  if app.notice is :problem(text) { ui.text(text, style: styles.removed) }
  ui.text("Esc cancel  {help}", style: styles.muted)
  if ui.is_pressed(:escape) { app.open(:browsing) }
}
