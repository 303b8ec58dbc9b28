// What the screen shows, and what each key does.
import extra/term_ui as ui
import extra/tui { Run }
import ./app { App }
import ./dialogs
import ./listener_view
import ./names
import ./outline { Node }
import ./styles

pub fn show(edit app: App, save: fn(edit App), export: fn(edit App)) {
  ui.with_size(height: :percent(58), (columns, _) => ui.row(height: :fill, () => {
    title = listener_view.list_title(app.plan)
    topics_panel(edit app, topics_width(columns, title))
    listener_view.list_panel(edit app, title)
  }))

  listener_view.details_panel(app)
  if app.plan.is_following { listener_view.following_line(app.plan) }
  status_line(app)
  if ui.is_pressed(:char('m'), help: "move") { app.start_move() }
  if ui.is_pressed(:char('s'), help: "swap") { app.start_swap() }
  if ui.is_pressed(:char('u'), help: "undo") { app.undo() }
  if ui.is_pressed(:char('r'), help: "redo") { app.redo() }
  if ui.is_pressed(:char('f'), help: "follow") { app.switch_following() }
  if ui.is_pressed(:char('t'), help: "table") {
    app.open(:listing_renamed(Frozen.of(app.plan.renamed())))
  }

  if ui.is_pressed(:char('w'), help: "save") { save(edit app) }
  if ui.is_pressed(:char('e'), help: "export") { export(edit app) }
  if ui.is_pressed(:char('q'), help: "quit") {
    if app.is_unsaved() { app.open(:confirming_quit) } else { dialogs.quit_if_saved(app) }
  }

  ask_before_interrupting(edit app)
  ui.key_help()
  dialogs.show(edit app, save)
}

// Ctrl-C would drop unsaved moves, even from a dialog, so it takes a second one to do that.
fn ask_before_interrupting(edit app: App) {
  ui.intercept_keys(event => {
    has_to_ask =
      event is :key(:char('c'), :ctrl) and app.is_unsaved() and app.mode is not :confirming_quit
    if has_to_ask { app.open(:confirming_quit) }
    has_to_ask
  })
}

fn status_line(app: App) {
  ui.row(gap: 2, padding: (1, 0), () => {
    match app.notice {
      :done(text) => ui.label(text, width: :fill)
      :problem(text) if app.mode is :browsing => ui.text(text, style: styles.removed, width: :fill)
      else =>
        ui.label("↑↓ select  ←→ fold and open  Tab next panel", style: styles.muted, width: :fill)
    }

    ui.label(app.plan.moves.size.with_noun("move", "moves"), style: styles.muted)
    if app.is_unsaved() { ui.label("unsaved", style: styles.changed) }
  })
}

// The tree gives way, down to a third of the screen, so that the counts in the listeners' title
// aren't cut off. A title has a corner and a space on each side.
fn topics_width(columns: Size, listeners_title: Str) -> Size {
  (columns - listeners_title.size - 4).clamp(columns / 3, columns * 58 / 100)
}

fn topics_panel(edit app: App, width: Size) {
  ui.panel("Topics", width: :fixed(width), () => {
    app.outline.select(ui.list("topics", app.outline.row_count(), app.outline.cursor, row => {
      topic_row(app, app.outline.node_at(row))
    }))

    if ui.is_pressed(:right) { app.outline.go_in() }
    if ui.is_pressed(:left) { app.outline.go_out() }
  })
}

fn topic_row(app: App, node: Node) {
  is_leaf = app.outline.is_leaf(node)
  marker = if is_leaf { " " } else if app.outline.is_open(node) { "▾" } else { "▸" }
  title = if app.outline.branch(node).last() is some(word) {
    names.spell_word(word)
  } else {
    "all topics"
  }

  var runs: List<Run> = [
    Run { text: "{"  ".repeat(node.depth)}{marker} ", style: styles.muted },
    Run {
      text: title,
      style: if node.renamed_count == node.topic_count { styles.changed } else { styles.plain },
    },
  ]

  if not is_leaf {
    if app.outline.is_topic(node) { runs.push(Run { text: " •" }) }
    runs.push(Run { text: " {node.topic_count.with_commas()}", style: styles.muted })
    if node.renamed_count > 0 {
      runs.push(Run {
        text: " ({node.renamed_count.with_commas()} renamed)",
        style: styles.changed,
      })
    }
  } else if node.renamed_count > 0 {
    runs.push(Run {
      text: " was {names.spell(app.plan.original.topics.names[node.first])}",
      style: styles.muted,
    })
  }

  ui.styled_text(runs, wraps: false)
}
