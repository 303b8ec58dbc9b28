// The list of listeners, and the details of the selected one.
import extra/term_ui as ui
import extra/tui { Run, Style }
import ./app { App }
import ./decisions { Flag }
import ./followed_sets
import ./names
import ./plans { Outcome, Plan }
import ./reports { Line }
import ./styles
import ./topics { TopicId }

pub fn list_title(plan: Plan) -> Text {
  verdicts = List.filled_by(plan.outcomes.size, position => plan.verdict(position))
  to_rewrite = verdicts.count(verdict => verdict is :to_rewrite)
  unchecked = verdicts.count(verdict => verdict is :unchecked)
  title = "Listeners: {to_rewrite.with_commas()} of {verdicts.size.with_commas()} to rewrite"
  if unchecked > 0 { "{title}, {unchecked.with_commas()} unchecked" } else { title }
}

pub fn list_panel(edit app: App, title: Str) {
  ui.panel(title, width: :fill, () => {
    app.select_listener(ui.list("listeners", app.ranking.value.size, app.listener_row, row => {
      position = app.ranking.value[row]
      ui.row(gap: 1, () => {
        ui.label(app.plan.original.listeners[position].name, width: :fill)
        ui.styled_text(verdict_runs(app.plan, position), wraps: false)
      })
    }))
  })
}

fn verdict_runs(plan: Plan, position: Size) -> List<Run> {
  var runs: List<Run> = match plan.verdict(position) {
    :to_rewrite => stakes_runs(plan.outcomes[position])
    :unchecked => [Run { text: "unchecked", style: styles.changed }]
    :unchanged => [Run { text: "unchanged", style: styles.muted }]
  }

  if plan.outcomes[position].flagged_count() > 0 {
    runs.push(Run { text: " ?", style: styles.changed })
  }

  runs
}

fn stakes_runs(outcome: Outcome) -> List<Run> {
  var runs = List<Run>()
  if outcome.lost_count > 0 {
    runs.push(Run { text: " loses {outcome.lost_count.with_commas()}", style: styles.removed })
  }

  if outcome.gained_count > 0 {
    runs.push(Run { text: " gains {outcome.gained_count.with_commas()}", style: styles.added })
  }

  if not runs.is_empty() { return runs }

  // If a subscription must change, its topics have only moved to or from another of the listener's.
  is_regrouped = outcome.decisions.any(decision => decision.status is :must_change)
  [Run { text: if is_regrouped { "regrouped" } else { "follows" }, style: styles.changed }]
}

// This has a row to itself, so that neither a long notice nor a long title can cut it off.
pub fn following_line(plan: Plan) {
  flagged = plan.outcomes.sum(outcome => outcome.flagged_count())
  count = "Following: {flagged.with_noun("subscription", "subscriptions")} flagged"
  ui.row(padding: (1, 0), () => if flagged > 0 {
    ui.label("{count} (?), right for the listed topics only", style: styles.changed)
  } else {
    ui.label(count)
  })
}

pub fn details_panel(app: App) {
  position = app.selected_listener() else return ui.panel(
    "Subscriptions",
    height: :fill,
    () => ui.label("There are none.", style: styles.muted),
  )

  name = app.plan.original.listeners[position].name
  ui.panel("Subscriptions of {name}", () => ui.component(name, () => {
    ui.scroll_list("details", app.details.value.size, row => {
      ui.styled_text(line_runs(app.plan, app.details.value[row]))
    })
  }))
}

fn line_runs(plan: Plan, line: Line) -> List<Run> {
  match line {
    :kept(pattern, count) => entry("keep", styles.plain, pattern.spell(), topic_count(count))
    :replaced(pattern, count) => entry("old", styles.changed, pattern.spell(), topic_count(count))
    :replacement(pattern, count) =>
      entry("  new", Style { color: :cyan }, pattern.spell(), topic_count(count))
    :no_replacement =>
      entry("  note", styles.changed, "unsubscribe, or it gets topics that it never had", "")
    :flagged(flag) => entry("  ?", styles.changed, "listed topics only: {reason(flag)}", "")
    :overlap(count) =>
      entry("  note", styles.changed, "these overlap, so {topic_count(count)} may arrive twice", "")
    :lost(id) => entry("loses", styles.removed, renaming(plan, id), "")
    :gained(id) => entry("gains", styles.added, renaming(plan, id), "")
  }
}

fn reason(flag: Flag) -> Text {
  match flag {
    :too_many_patterns => "following takes over {followed_sets.most_patterns} patterns"
    :flawed(:unlistable(pattern)) => "the input files can't list \"{pattern.spell()}\""
    :flawed(:inexact) => "following would gain or lose a known topic"
    :uncovered(pattern) => "it doesn't cover \"{pattern.spell()}\""
  }
}

fn entry(verb: Str, style: Style, text: Str, remark: Str) -> List<Run> {
  [
    Run { text: verb.pad_end(7), style },
    Run { text },
    Run { text: "  {remark}", style: styles.muted },
  ]
}

fn topic_count(count: Size) -> Text {
  if count == 0 { "no known topic" } else { count.with_noun("topic", "topics") }
}

fn renaming(plan: Plan, id: TopicId) -> Text {
  "{names.spell(plan.original.topics.names[id])} → {names.spell(plan.topics.names[id])}"
}
