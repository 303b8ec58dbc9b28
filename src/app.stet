// The state of the interface, and what the user can do to it. Nothing here uses a port.
import ./forms { MoveForm, SwapForm }
import ./moves { Move }
import ./names
import ./outline { Outline }
import ./plans { Plan }
import ./reports

pub type Mode = browsing | moving(MoveForm) | swapping(SwapForm)

// What came of the last thing that the user did.
pub type Notice = nothing | done(Text) | problem(Text)

// The view copies this for every key, so whatever is large is Frozen.
pub type App {
  pub readonly plan: Frozen<Plan>,
  pub outline: Outline,
  pub readonly mode: Mode = :browsing,
  pub notice: Notice = :nothing,
  // The moves that can be redone, with the next one last.
  undone: List<Move> = [],
  // The listeners' positions in the plan, in the order that they're shown.
  pub readonly ranking: Frozen<List<Size>> = Frozen.of([]),
  pub readonly listener_row: Size = 0,
  pub readonly details: Frozen<List<reports.Line>> = Frozen.of([]),
}

pub fn App.new(take first_plan: Plan) -> App {
  plan = Frozen.of(first_plan)
  var app = App { plan, outline: Outline.new(plan) }
  app.rank_listeners()
  app
}

pub fn App.open(edit self, take mode: Mode) {
  @mode = mode
  @notice = :nothing
}

pub fn App.start_move(edit self) {
  node = @outline.selected()
  from = copy @outline.branch(node)
  @open(:moving(MoveForm {
    typed: names.spell(from),
    example: @plan.topics.names[node.first],
    topic_count: node.topic_count,
    from,
  }))
}

pub fn App.start_swap(edit self) {
  form = SwapForm.of(@outline.branch(@outline.selected()), @plan.topics.names) else {
    @notice = :problem("A swap needs two levels below the selected branch.")
    return
  }

  @open(:swapping(form))
}

// If the move is refused, its dialog stays open and says why.
pub fn App.make_move(edit self, move: Move) {
  // Either the move is made, or the plan is as it was and the user is told.
  claim @plan.topics.names == (old @plan).topics.names.map(name => move.rename(name))
    or (identical(@plan, old @plan) and @notice is :problem(_))

  next = @plan.with_move(move) catch refusal {
    @notice = :problem("Refused: {refusal.describe()}.")
    return
  }

  if next.topics.names == @plan.topics.names {
    @notice = :problem("That wouldn't rename any topic.")
    return
  }

  @undone.clear()
  @advance(next, move)
}

fn App.advance(edit self, take next: Plan, move: Move) {
  @plan = Frozen.of(next)
  @outline.follow(@plan, move)
  @rank_listeners()
  @mode = :browsing
  @notice = :done("Done: {move.describe()}.")
}

pub fn App.undo(edit self) {
  move = copy @plan.moves.last() else {
    @notice = :problem("There's nothing to undo.")
    return
  }

  earlier = Plan.new(@plan.original, @plan.moves[..@plan.moves.size - 1]) catch _ {
    panic("these moves were accepted before")
  }

  @undone.push(move)
  @plan = Frozen.of(earlier)
  @outline.show(@plan, move.branch())
  @rank_listeners()
  @notice = :done("Undone: {move.describe()}.")
}

pub fn App.redo(edit self) {
  move = @undone.pop() else {
    @notice = :problem("There's nothing to redo.")
    return
  }

  @advance(@plan.with_move(move) catch _ { panic("this move was accepted before") }, move)
}

pub fn App.selected_listener(self) -> Size? { @ranking.value.get(@listener_row) }

pub fn App.select_listener(edit self, row: Size) {
  if row != @listener_row { @show_listener(row) }
}

fn App.rank_listeners(edit self) {
  @ranking = Frozen.of(reports.ranked(@plan))
  @show_listener(0)
}

fn App.show_listener(edit self, row: Size) {
  @listener_row = row
  if @selected_listener() is some(position) {
    @details = Frozen.of(reports.details(@plan, position))
  }
}
