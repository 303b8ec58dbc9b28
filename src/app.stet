// The state of the interface, and what the user can do to it. Nothing here uses a port.
import ./forms { MoveForm, SwapForm }
import ./moves { Move, are_allowed, is_allowed, names_after }
import ./names
import ./outline { Outline }
import ./plan_file
import ./plans { Choices, Plan }
import ./reports
import ./topics { TopicId }

pub type Mode =
  | browsing
  | moving(MoveForm)
  | swapping(SwapForm)
  | listing_renamed(Frozen<List<TopicId>>)
  | confirming_quit
  | confirming_overwrite(Conflict)

// What the plan's file holds, and why a save has to ask before it replaces that.
pub data Conflict { contents: Frozen<List<u8>>, is_changed: Bool, is_redrafted: Bool }

// What came of the last thing that the user did.
pub type Notice = nothing | done(Text) | problem(Text)

// The view copies this for every key, so whatever is large is Frozen.
pub type App {
  pub readonly plan: Frozen<Plan>,
  pub outline: Outline,
  pub readonly mode: Mode = :browsing,
  pub notice: Notice = :nothing,
  // The moves that can be redone, with the next one last.
  undone: List<Move> = [],
  // What the plan's file held when it was last read or written.
  pub readonly file_contents: Frozen<List<u8>> = Frozen.of([]),
  // Whether that file differed from the plan at the start, and the user has yet to give it up.
  pub readonly is_redrafted: Bool = false,
  // The choices for which that file is up to date, if there are any.
  saved_choices: Choices? = some(Choices { moves: [] }),
  // The listeners' positions in the plan, in the order that they're shown.
  pub readonly ranking: Frozen<List<Size>>,
  pub readonly listener_row: Size = 0,
  pub readonly details: Frozen<List<reports.Line>>,
}
  // Whatever has been undone can be redone.
  claim are_allowed(@plan.moves + @undone.reversed(), @plan.original.topics.names)

  // What's shown of the listeners is never left over from an earlier plan.
  claim reports.lists_everyone(@ranking.value, @plan)
  claim if @ranking.value.get(@listener_row) is some(position) {
    reports.name_the_stakes(@details.value, @plan, position)
  }

  // Only a save can make other choices count as saved.
  claim every method except [mark_saved] {
    @saved_choices is none or @saved_choices == old @saved_choices
  }

  claim every method except [mark_saved, allow_overwrite] { @is_redrafted == old @is_redrafted }

  // Moves, undo and redo leave the switch alone.
  claim every method except [switch_following, show_plan] {
    @plan.is_following == (old @plan).is_following
  }

  // The inputs stay as they were loaded.
  claim every method { identical(@plan.original, (old @plan).original) }

pub fn App.new(take first_plan: Plan) -> App {
  claim identical(result.plan.value, first_plan)
  claim result.saved_choices == Choices { moves: [] } and not result.is_redrafted

  plan = Frozen.of(first_plan)
  ranking = Frozen.of(reports.ranked(plan))
  App { plan, outline: Outline.new(plan), ranking, details: details_of(plan, ranking.value.get(0)) }
}

// `plan` has the choices that are in `contents`, but the input files may have changed since.
pub fn App.resume(take plan: Plan, take contents: List<u8>) -> App {
  claim identical(result.plan.value, plan)
  claim result.is_unsaved() == (plan_file.encode(plan).bytes != contents)
  claim result.is_redrafted == result.is_unsaved()
  claim result.saved_choices is none or result.saved_choices == plan.choices()

  var app = App.new(plan)
  if plan_file.encode(app.plan).bytes == contents {
    app.saved_choices = app.plan.choices()
    app.notice = :done("Carrying on from the saved plan.")
  } else {
    app.saved_choices = none
    app.is_redrafted = true
    app.notice =
      :problem("The saved plan no longer fits the inputs. It's redrafted, and w saves it.")
  }

  app.file_contents = Frozen.of(contents)
  app
}

pub fn App.is_unsaved(self) -> Bool {
  claim result
    or (@saved_choices is some(saved)
      and saved.moves == @plan.moves
      and saved.is_following == @plan.is_following)

  @saved_choices != @plan.choices()
}

pub fn App.mark_saved(edit self, take contents: List<u8>) {
  claim @saved_choices == @plan.choices() and identical(@plan, old @plan)

  @file_contents = Frozen.of(contents)
  @is_redrafted = false
  @saved_choices = @plan.choices()
  @mode = :browsing
  @notice = :done("Saved.")
}

// A save can fail after it has replaced the file, so there's no telling which moves that holds.
pub fn App.mark_save_failed(edit self, reason: Str) {
  @saved_choices = none
  @notice = :problem("Not saved: {reason}")
}

pub fn App.ask_to_overwrite(edit self, take contents: List<u8>) {
  @saved_choices = none
  is_changed = contents != @file_contents.value
  @open(:confirming_overwrite(Conflict {
    contents: Frozen.of(contents),
    is_changed,
    is_redrafted: @is_redrafted,
  }))
}

pub fn App.allow_overwrite(edit self) {
  :confirming_overwrite(conflict) = @mode else return
  @file_contents = conflict.contents
  @is_redrafted = false
}

pub fn App.open(edit self, take mode: Mode) {
  @mode = mode
  @notice = :nothing
}

pub fn App.start_move(edit self) {
  node = @outline.selected()
  from = copy @outline.branch(node)
  known = @plan.topics.names
  taken = List.filled_by(known.size, id => id).filter(id => moves.takes(from, known[id]))
  @open(:moving(MoveForm {
    typed: names.spell(from),
    example: known[taken.min_by(id => known[id][..]) else node.first],
    topic_count: taken.size,
    from,
  }))
}

pub fn App.start_swap(edit self) {
  form = SwapForm.of(@outline.branch(@outline.selected()), @plan.topics.names) else {
    @notice = :problem("A swap needs two levels below the selected branch.")
    return
  }

  @open(:swapping(form))
}

// If the move is refused, its dialog stays open and says why.
pub fn App.make_move(edit self, move: Move) {
  // An allowed move that renames something is made. Otherwise only the notice changes.
  spec before = (old @plan).topics.names
  claim if is_allowed(move, before) and names_after(move, before) != before {
    @plan.moves == (old @plan).moves + [move]
      and @plan.topics.names == names_after(move, before)
      and @undone.is_empty()
      and @mode is :browsing
      and @notice is :done(_)
  } else {
    identical(self, App { ..old self, notice: @notice }) and @notice is :problem(_)
  }

  next = @plan.with_move(move) catch refusal {
    @notice = :problem("Refused: {refusal.describe()}.")
    return
  }

  if next.topics.names == @plan.topics.names {
    @notice = :problem("That wouldn't rename any topic.")
    return
  }

  @show_plan(next, undone: [])
  @finish_move(move)
}

fn App.finish_move(edit self, move: Move) {
  @outline.show_move(@plan, move)
  @mode = :browsing
  @notice = :done("Done: {move.describe()}.")
}

pub fn App.undo(edit self) {
  claim if (old @plan).moves.last() is some(move) {
    @plan.moves + [move] == (old @plan).moves and @undone == old @undone + [move]
  } else {
    identical(self, App { ..old self, notice: @notice })
  }

  move = copy @plan.moves.last() else {
    @notice = :problem("There's nothing to undo.")
    return
  }

  kept = @plan.moves[..@plan.moves.size - 1]
  prove are_allowed(kept, @plan.original.topics.names)  // So this can't panic.
  earlier = Plan.new(@plan.original, kept, @plan.is_following) catch _ {
    panic("these moves were accepted before")
  }

  @show_plan(earlier, undone: @undone + [move])
  @outline.show(@plan, move.branch())
  @notice = :done("Undone: {move.describe()}.")
}

pub fn App.redo(edit self) {
  claim if (old @undone).last() is some(move) {
    @plan.moves == (old @plan).moves + [move] and @undone + [move] == old @undone
  } else {
    identical(self, App { ..old self, notice: @notice })
  }

  move = copy @undone.last() else {
    @notice = :problem("There's nothing to redo.")
    return
  }

  prove is_allowed(move, @plan.topics.names)  // So this can't panic.
  next = @plan.with_move(move) catch _ { panic("this move was accepted before") }
  @show_plan(next, undone: copy @undone[..@undone.size - 1])
  @finish_move(move)
}

pub fn App.switch_following(edit self) {
  claim @plan.is_following != (old @plan).is_following
  claim @plan.moves == (old @plan).moves and @undone == old @undone

  @show_plan(@plan.with_following(not @plan.is_following), undone: @undone)
  @notice = :done(if @plan.is_following { "Following is on." } else { "Following is off." })
}

// These change together, since App's claims tie them to each other.
fn App.show_plan(edit self, take plan: Plan, take undone: List<Move>) {
  proved require identical(plan.original, @plan.original)
  proved require are_allowed(plan.moves + undone.reversed(), plan.original.topics.names)

  @plan = Frozen.of(plan)
  @undone = undone
  @ranking = Frozen.of(reports.ranked(@plan))
  @listener_row = 0
  @details = details_of(@plan, @ranking.value.get(0))
}

pub fn App.selected_listener(self) -> Size? { @ranking.value.get(@listener_row) }

pub fn App.select_listener(edit self, row: Size) {
  if row == @listener_row { return }
  @listener_row = row
  @details = details_of(@plan, @ranking.value.get(row))
}

fn details_of(plan: Plan, listener: Size?) -> Frozen<List<reports.Line>> {
  Frozen.of(if listener is some(position) { reports.details(plan, position) } else { [] })
}
