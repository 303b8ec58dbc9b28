// The state of the interface, and what the user can do to it. Nothing here uses a port.
import ./forms { MoveForm, SwapForm }
import ./moves { Move }
import ./names
import ./outline { Outline }
import ./plan_file
import ./plans { Plan }
import ./reports
import ./topics { TopicId }

pub type Mode =
  | browsing
  | moving(MoveForm)
  | swapping(SwapForm)
  | listing_renamed(Frozen<List<TopicId>>)
  | confirming_quit
  // Someone else has changed the plan's file, which now holds these bytes.
  | confirming_overwrite(Frozen<List<u8>>)

// What came of the last thing that the user did.
pub type Notice = nothing | done(Text) | problem(Text)

// The view copies this for every key, so whatever is large is Frozen.
pub type App {
  pub readonly plan: Frozen<Plan>,
  pub outline: Outline,
  pub readonly mode: Mode = :browsing,
  pub notice: Notice = :nothing,
  // The moves that can be redone, with the next one last.
  undone: List<Move> = [],
  // What the plan's file held when it was last read or written, which a save may replace.
  pub readonly file_contents: Frozen<List<u8>> = Frozen.of([]),
  // The moves for which that file is up to date, if there are any.
  saved_moves: List<Move>? = some([]),
  // The listeners' positions in the plan, in the order that they're shown.
  pub readonly ranking: Frozen<List<Size>> = Frozen.of([]),
  pub readonly listener_row: Size = 0,
  pub readonly details: Frozen<List<reports.Line>> = Frozen.of([]),
}

pub fn App.new(take first_plan: Plan) -> App {
  plan = Frozen.of(first_plan)
  var app = App { plan, outline: Outline.new(plan) }
  app.rank_listeners()
  app
}

// `plan` has the moves that are in `contents`, but the input files may have changed since.
pub fn App.resume(take plan: Plan, take contents: List<u8>) -> App {
  var app = App.new(plan)
  if plan_file.encode(app.plan).bytes == contents {
    app.saved_moves = app.plan.moves
    app.notice = :done("Carrying on from the saved plan.")
  } else {
    app.saved_moves = none
    app.notice =
      :problem("The saved plan no longer fits the inputs. It's redrafted, and w saves it.")
  }

  app.file_contents = Frozen.of(contents)
  app
}

pub fn App.is_unsaved(self) -> Bool { @saved_moves != @plan.moves }

pub fn App.mark_saved(edit self, take contents: List<u8>) {
  @file_contents = Frozen.of(contents)
  @saved_moves = @plan.moves
  @mode = :browsing
  @notice = :done("Saved.")
}

// A save can fail after it has replaced the file, so there's no telling which moves that holds.
pub fn App.mark_save_failed(edit self, reason: Str) {
  @saved_moves = none
  @notice = :problem("Not saved: {reason}")
}

pub fn App.ask_to_overwrite(edit self, take contents: List<u8>) {
  @saved_moves = none
  @open(:confirming_overwrite(Frozen.of(contents)))
}

pub fn App.allow_overwrite(edit self) {
  if @mode is :confirming_overwrite(contents) { @file_contents = contents }
}

pub fn App.open(edit self, take mode: Mode) {
  @mode = mode
  @notice = :nothing
}

pub fn App.start_move(edit self) {
  node = @outline.selected()
  from = copy @outline.branch(node)
  @open(:moving(MoveForm {
    typed: names.spell(from),
    example: @plan.topics.names[node.first],
    topic_count: node.topic_count,
    from,
  }))
}

pub fn App.start_swap(edit self) {
  form = SwapForm.of(@outline.branch(@outline.selected()), @plan.topics.names) else {
    @notice = :problem("A swap needs two levels below the selected branch.")
    return
  }

  @open(:swapping(form))
}

// If the move is refused, its dialog stays open and says why.
pub fn App.make_move(edit self, move: Move) {
  // Either the move is made, or the plan is as it was and the user is told.
  claim @plan.topics.names == moves.names_after(move, (old @plan).topics.names)
    or (identical(@plan, old @plan) and @notice is :problem(_))

  next = @plan.with_move(move) catch refusal {
    @notice = :problem("Refused: {refusal.describe()}.")
    return
  }

  if next.topics.names == @plan.topics.names {
    @notice = :problem("That wouldn't rename any topic.")
    return
  }

  @undone.clear()
  @advance(next, move)
}

fn App.advance(edit self, take next: Plan, move: Move) {
  @plan = Frozen.of(next)
  @outline.follow(@plan, move)
  @rank_listeners()
  @mode = :browsing
  @notice = :done("Done: {move.describe()}.")
}

pub fn App.undo(edit self) {
  move = copy @plan.moves.last() else {
    @notice = :problem("There's nothing to undo.")
    return
  }

  earlier = Plan.new(@plan.original, @plan.moves[..@plan.moves.size - 1]) catch _ {
    panic("these moves were accepted before")
  }

  @undone.push(move)
  @plan = Frozen.of(earlier)
  @outline.show(@plan, move.branch())
  @rank_listeners()
  @notice = :done("Undone: {move.describe()}.")
}

pub fn App.redo(edit self) {
  move = @undone.pop() else {
    @notice = :problem("There's nothing to redo.")
    return
  }

  @advance(@plan.with_move(move) catch _ { panic("this move was accepted before") }, move)
}

pub fn App.selected_listener(self) -> Size? { @ranking.value.get(@listener_row) }

pub fn App.select_listener(edit self, row: Size) {
  if row != @listener_row { @show_listener(row) }
}

fn App.rank_listeners(edit self) {
  @ranking = Frozen.of(reports.ranked(@plan))
  @show_listener(0)
}

fn App.show_listener(edit self, row: Size) {
  @listener_row = row
  if @selected_listener() is some(position) {
    @details = Frozen.of(reports.details(@plan, position))
  }
}
