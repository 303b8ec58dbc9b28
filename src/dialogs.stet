// The dialogs that open over the panels.
import extra/term_ui as ui
import extra/tui
import ./app { App }
import ./forms { MoveForm, SwapForm }
import ./known_file { Conflict }
import ./moves { Move }
import ./names
import ./styles
import ./topics { TopicId }

const width = ui.Length.percent(90)

pub fn show(edit app: App, save: fn(edit App)) {
  match app.mode {
    :browsing => {}
    :moving(form) => move_dialog(edit app, form)
    :swapping(form) => swap_dialog(edit app, form)
    :listing_renamed(ids) => names_dialog(edit app, copy ids)
    :confirming_quit => quit_dialog(edit app, save)
    :confirming_overwrite(conflict) => overwrite_dialog(edit app, conflict, save)
  }
}

fn move_dialog(edit app: App, take form: MoveForm) {
  title =
    "Move {names.spell_branch(form.from)} ({form.topic_count.with_noun("topic", "topics")}) to"
  ui.dialog("move", title, width: width, () => {
    before = copy form.typed
    is_entered = ui.text_input("path", edit form.typed, placeholder: "the top of the tree")
    if form.typed != before { app.open(:moving(form)) }
    ui.separator()
    move = form.move() catch problem {
      ui.text("That can't be a path: {problem.message}.", style: styles.removed)
      return dialog_keys(edit app, "")
    }

    example(form.example, move)
    if is_entered { app.make_move(move) }
    dialog_keys(edit app, "Enter move  Ctrl-U clear  PATH/ moves into PATH")
  })
}

fn swap_dialog(edit app: App, take form: SwapForm) {
  ui.dialog("swap", "Swap two levels of {names.spell_branch(form.branch)}", width: width, () => {
    before = (form.cursor, form.marked)
    form.cursor = ui.list(
      "levels",
      form.levels.size,
      form.cursor,
      height: :fixed(min(form.levels.size, 8)),
      row => level_row(form, row),
    )
    if ui.is_pressed(:char(' ')) { form.mark() }
    if (form.cursor, form.marked) != before { app.open(:swapping(form)) }
    ui.separator()
    example(form.example, form.move())
    if form.too_short_count() > 0 {
      ui.text(
        "Too short to swap, and left in place: {form.too_short_count().with_noun("topic", "topics")}"
      )
    }

    if ui.is_pressed(:enter) { app.make_move(form.move()) }
    dialog_keys(edit app, "Enter swap  Space mark a level")
  })
}

fn level_row(form: SwapForm, row: Size) {
  level = form.levels[row]
  mark = if form.is_marked(row) { "x" } else { " " }
  words = level.first_words.map(word => copy names.spell_word(word)).join(", ")
  ui.label(
    "[{mark}] level {form.branch.size + row + 1}  {words}{if level.has_more { ", …" } else { "" }}"
  )
}

fn names_dialog(edit app: App, ids: Frozen<List<TopicId>>) {
  title = "{ids.value.size.with_noun("topic", "topics")} renamed"
  ui.dialog("names", title, width: width, height: :percent(80), () => {
    name_row("Old name", "New name", styles.muted)
    ui.scroll_list("renamed", ids.value.size, row => {
      id = ids.value[row]
      name_row(
        names.spell(app.plan.original.topics.names[id]),
        names.spell(app.plan.topics.names[id]),
        styles.plain,
      )
    })

    ui.text("Esc close", style: styles.muted)
    if ui.is_pressed(:escape) or ui.is_pressed(:char('t')) { app.open(:browsing) }
  })
}

fn name_row(old_name: Str, new_name: Str, style: tui.Style) {
  ui.row(gap: 2, () => {
    ui.text(old_name, style: style, width: :fill)
    ui.text(new_name, style: style, width: :fill)
  })
}

pub fn quit_if_saved(app: App) {
  claim before ui.quit() { not app.is_unsaved() }

  if not app.is_unsaved() { ui.quit() }
}

// This is the only way for the view to quit with unsaved moves.
fn offer_to_discard() {
  claim before ui.quit() { last ui.is_pressed(:char('d'), _, _) returned true }

  ui.text("The plan isn't saved.")
  if ui.is_pressed(:char('d')) { ui.quit() }
}

fn quit_dialog(edit app: App, save: fn(edit App)) {
  ui.dialog("quit", "Quit", width: :fixed(56), () => {
    offer_to_discard()
    if ui.is_pressed(:char('w')) {
      save(edit app)
      quit_if_saved(app)
    }

    dialog_keys(edit app, "w save and quit  d discard and quit")
  })
}

fn overwrite_dialog(edit app: App, conflict: Conflict, save: fn(edit App)) {
  claim before App.allow_overwrite(_) { last ui.is_pressed(:char('y'), _, _) returned true }

  ui.dialog("overwrite", "Not saved yet", () => {
    for reason in conflict.reasons {
      match reason {
        :changed_by_someone_else => ui.text("Someone else has changed the plan's file.")
        :redrafted => {
          ui.text("The saved plan differs from this one,")
          ui.text("and may have been applied or edited by hand.")
        }
      }
    }

    ui.text("Replace it with your plan?")
    if ui.is_pressed(:char('y')) {
      app.allow_overwrite()
      save(edit app)
    }

    dialog_keys(edit app, "y replace")
  })
}

fn example(name: [names.Word], move: Move) {
  ui.text("  {names.spell(name)}", style: styles.muted)
  ui.text("→ {names.spell(move.rename(name))}", style: styles.changed)
}

// Shows why the last try failed, and the keys.
fn dialog_keys(edit app: App, help: Str) {
  if app.notice is :problem(text) { ui.text(text, style: styles.removed) }
  ui.text("Esc cancel  {help}", style: styles.muted)
  if ui.is_pressed(:escape) { app.open(:browsing) }
}
