// The state of the interface, and what the user can do to it. Nothing here uses a port.
import ./outline { Outline }
import ./plans { Plan }
import ./reports

// The view copies this for every key, so whatever is large is Frozen.
pub type App {
  pub readonly plan: Frozen<Plan>,
  pub outline: Outline,
  // The listeners' positions in the plan, in the order that they're shown.
  pub readonly ranking: Frozen<List<Size>> = Frozen.of([]),
  pub readonly listener_row: Size = 0,
  pub readonly details: Frozen<List<reports.Line>> = Frozen.of([]),
}

pub fn App.new(take first_plan: Plan) -> App {
  plan = Frozen.of(first_plan)
  var app = App { plan, outline: Outline.new(plan) }
  app.rank_listeners()
  app
}

pub fn App.selected_listener(self) -> Size? { @ranking.value.get(@listener_row) }

pub fn App.select_listener(edit self, row: Size) {
  if row != @listener_row { @show_listener(row) }
}

fn App.rank_listeners(edit self) {
  @ranking = Frozen.of(reports.ranked(@plan))
  @show_listener(0)
}

fn App.show_listener(edit self, row: Size) {
  @listener_row = row
  if @selected_listener() is some(position) {
    @details = Frozen.of(reports.details(@plan, position))
  }
}
