// The state of the interface, and what the user can do to it. Nothing here uses a port.
import ./forms { MoveForm, SwapForm }
import ./known_file { Conflict, KnownFile, Standing }
import ./moves { Move, are_allowed, is_allowed, names_after }
import ./names
import ./outline { Outline }
import ./plan_file
import ./plans { Choices, Plan }
import ./reports
import ./topics { TopicId }

pub type Mode =
  | browsing
  | moving(MoveForm)
  | swapping(SwapForm)
  | listing_renamed(Frozen<List<TopicId>>)
  | confirming_quit
  | confirming_overwrite(Conflict)

// What came of the last thing that the user did.
pub type Notice = nothing | done(Text) | problem(Text)

// The view copies this for every key, so whatever is large is Frozen.
pub type App {
  pub readonly plan: Frozen<Plan>,
  pub outline: Outline,
  pub readonly mode: Mode = :browsing,
  pub notice: Notice = :nothing,
  // The moves that can be redone, with the next one last.
  undone: List<Move> = [],
  pub readonly file: KnownFile,
  // The listeners' positions in the plan, in the order that they're shown.
  pub readonly ranking: Frozen<List<Size>>,
  pub readonly listener_row: Size = 0,
  pub readonly details: Frozen<List<reports.Line>>,
}
  // Whatever has been undone can be redone.
  claim are_allowed(@plan.moves + @undone.reversed(), @plan.original.topics.names)

  // What's shown of the listeners is never left over from an earlier plan.
  claim reports.lists_everyone(@ranking.value, @plan)
  claim if @ranking.value.get(@listener_row) is some(position) {
    reports.name_the_stakes(@details.value, @plan, position)
  }

  // Only a save can make other choices count as saved.
  claim every method except [mark_saved] {
    @file.standing is not :up_to_date(_) or @file.standing == (old @file).standing
  }

  claim every method except [mark_saved, allow_overwrite] {
    (@file.standing is :redrafted) == ((old @file).standing is :redrafted)
  }

  // Moves, undo and redo leave the switch alone.
  claim every method except [switch_following, show_plan] {
    @plan.is_following == (old @plan).is_following
  }

  // The inputs stay as they were loaded.
  claim every method { identical(@plan.original, (old @plan).original) }

// Starts on a plan that has no file yet.
pub fn App.new(take plan: Plan) -> App {
  claim identical(result.plan.value, plan)
  claim result.file.standing == :up_to_date(Choices { moves: [] })

  App.start(plan, KnownFile.missing(), :nothing)
}

// `plan` has the choices that are in `contents`, but the input files may have changed since.
pub fn App.resume(take plan: Plan, take contents: List<u8>) -> App {
  claim identical(result.plan.value, plan)
  claim result.is_unsaved() == (plan_file.encode(plan).bytes != contents)
  claim result.file.standing
    == if result.is_unsaved() { Standing.redrafted } else { Standing.up_to_date(plan.choices()) }

  if plan_file.encode(plan).bytes == contents {
    file = KnownFile.up_to_date(contents, plan.choices())
    return App.start(plan, file, :done("Carrying on from the saved plan."))
  }

  warning = "The saved plan no longer fits the inputs. It's redrafted, and w saves it."
  App.start(plan, KnownFile.redrafted(contents), :problem(warning))
}

fn App.start(take first_plan: Plan, take file: KnownFile, take notice: Notice) -> App {
  plan = Frozen.of(first_plan)
  ranking = Frozen.of(reports.ranked(plan))
  details = details_of(plan, ranking.value.get(0))
  App { plan, outline: Outline.new(plan), notice, file, ranking, details }
}

pub fn App.is_unsaved(self) -> Bool {
  claim result
    or (@file.standing is :up_to_date(saved)
      and saved.moves == @plan.moves
      and saved.is_following == @plan.is_following)

  @file.standing != :up_to_date(@plan.choices())
}

pub fn App.mark_saved(edit self, take contents: List<u8>) {
  claim @file.standing == :up_to_date(@plan.choices()) and identical(@plan, old @plan)

  @file = KnownFile.up_to_date(contents, @plan.choices())
  @mode = :browsing
  @notice = :done("Saved.")
}

pub fn App.mark_save_failed(edit self, reason: Str) {
  @file.doubt()
  @notice = :problem("Not saved: {reason}")
}

pub fn App.ask_to_overwrite(edit self, take conflict: Conflict) {
  @file.doubt()
  @open(:confirming_overwrite(conflict))
}

pub fn App.allow_overwrite(edit self) {
  if @mode is :confirming_overwrite(conflict) { @file.give_up(conflict) }
}

pub fn App.open(edit self, take mode: Mode) {
  @mode = mode
  @notice = :nothing
}

pub fn App.start_move(edit self) {
  node = @outline.selected()
  from = copy @outline.branch(node)
  known = @plan.topics.names
  taken = List.filled_by(known.size, id => id).filter(id => moves.takes(from, known[id]))
  @open(:moving(MoveForm {
    typed: names.spell(from),
    example: known[taken.min_by(id => known[id][..]) else node.first],
    topic_count: taken.size,
    from,
  }))
}

pub fn App.start_swap(edit self) {
  form = SwapForm.of(@outline.branch(@outline.selected()), @plan.topics.names) else {
    @notice = :problem("A swap needs two levels below the selected branch.")
    return
  }

  @open(:swapping(form))
}

// If the move is refused, its dialog stays open and says why.
pub fn App.make_move(edit self, move: Move) {
  // An allowed move that renames something is made. Otherwise only the notice changes.
  spec before = (old @plan).topics.names
  claim if is_allowed(move, before) and names_after(move, before) != before {
    @plan.moves == (old @plan).moves + [move]
      and @plan.topics.names == names_after(move, before)
      and @undone.is_empty()
      and @mode is :browsing
      and @notice is :done(_)
  } else {
    identical(self, App { ..old self, notice: @notice }) and @notice is :problem(_)
  }

  next = @plan.with_move(move) catch refusal {
    @notice = :problem("Refused: {refusal.describe()}.")
    return
  }

  if next.topics.names == @plan.topics.names {
    @notice = :problem("That wouldn't rename any topic.")
    return
  }

  @show_plan(next, undone: [])
  @finish_move(move)
}

fn App.finish_move(edit self, move: Move) {
  @outline.show_move(@plan, move)
  @mode = :browsing
  @notice = :done("Done: {move.describe()}.")
}

pub fn App.undo(edit self) {
  claim if (old @plan).moves.last() is some(move) {
    @plan.moves + [move] == (old @plan).moves and @undone == old @undone + [move]
  } else {
    identical(self, App { ..old self, notice: @notice })
  }

  move = copy @plan.moves.last() else {
    @notice = :problem("There's nothing to undo.")
    return
  }

  kept = @plan.moves[..@plan.moves.size - 1]
  prove are_allowed(kept, @plan.original.topics.names)  // So this can't panic.
  earlier = Plan.new(@plan.original, kept, @plan.is_following) catch _ {
    panic("these moves were accepted before")
  }

  @show_plan(earlier, undone: @undone + [move])
  @outline.show(@plan, move.branch())
  @notice = :done("Undone: {move.describe()}.")
}

pub fn App.redo(edit self) {
  claim if (old @undone).last() is some(move) {
    @plan.moves == (old @plan).moves + [move] and @undone + [move] == old @undone
  } else {
    identical(self, App { ..old self, notice: @notice })
  }

  move = copy @undone.last() else {
    @notice = :problem("There's nothing to redo.")
    return
  }

  prove is_allowed(move, @plan.topics.names)  // So this can't panic.
  next = @plan.with_move(move) catch _ { panic("this move was accepted before") }
  @show_plan(next, undone: copy @undone[..@undone.size - 1])
  @finish_move(move)
}

pub fn App.switch_following(edit self) {
  claim @plan.is_following != (old @plan).is_following
  claim @plan.moves == (old @plan).moves and @undone == old @undone

  @show_plan(@plan.with_following(not @plan.is_following), undone: @undone)
  @notice = :done(if @plan.is_following { "Following is on." } else { "Following is off." })
}

// These change together, since App's claims tie them to each other.
fn App.show_plan(edit self, take plan: Plan, take undone: List<Move>) {
  proved require identical(plan.original, @plan.original)
  proved require are_allowed(plan.moves + undone.reversed(), plan.original.topics.names)

  @plan = Frozen.of(plan)
  @undone = undone
  @ranking = Frozen.of(reports.ranked(@plan))
  @listener_row = 0
  @details = details_of(@plan, @ranking.value.get(0))
}

pub fn App.selected_listener(self) -> Size? { @ranking.value.get(@listener_row) }

pub fn App.select_listener(edit self, row: Size) {
  if row == @listener_row { return }
  @listener_row = row
  @details = details_of(@plan, @ranking.value.get(row))
}

fn details_of(plan: Plan, listener: Size?) -> Frozen<List<reports.Line>> {
  Frozen.of(if listener is some(position) { reports.details(plan, position) } else { [] })
}
