// What the screen shows, and what each key does.
import extra/term_ui as ui
import ./app { App }
import ./names

pub fn show(edit app: App) {
  ui.panel("Topics", () => {
    app.selected_row = ui.list("topics", app.topics.value.size, app.selected_row, row => {
      ui.label(names.spell(app.topics.value[row]))
    })
  })

  if ui.is_pressed(:char('q'), help: "quit") { ui.quit() }
  ui.key_help()
}
