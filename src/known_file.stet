// What the editor knows of the plan's file, and when a save has to ask before it replaces that.
import ./plans { Choices }

pub type KnownFile {
  // What the file held when it was last read, written or given up, or none if there was no file.
  contents: Frozen<List<u8>>?,
  pub readonly standing: Standing,
}

pub type Standing =
  // The file has the plan that these choices lead to. A plan with no choices needs no file.
  | up_to_date(Choices)
  // It differed from the plan at the start, and the user has yet to give it up.
  | redrafted
  // There's no telling which choices it has, so none count as saved.
  | in_doubt

// What a save found in the file, and why it asks before it replaces that. The question goes on
// showing these reasons until it's closed, even if it has been answered and the save has failed.
pub data Conflict { found: Frozen<List<u8>>, reasons: List<Reason> }

pub type Reason = changed_by_someone_else | redrafted

pub fn KnownFile.missing() -> KnownFile {
  KnownFile { contents: none, standing: :up_to_date(Choices { moves: [] }) }
}

pub fn KnownFile.up_to_date(take contents: List<u8>, take choices: Choices) -> KnownFile {
  KnownFile { contents: Frozen.of(contents), standing: :up_to_date(choices) }
}

pub fn KnownFile.redrafted(take contents: List<u8>) -> KnownFile {
  KnownFile { contents: Frozen.of(contents), standing: :redrafted }
}

// Returns none if a save may write `new_contents` over what it has found, without asking.
pub fn KnownFile.conflict(self, found: [u8], new_contents: [u8]) -> Conflict? {
  claim if @standing is :redrafted and found != new_contents { result is not none }

  // A save that seemed to fail may have left these same contents.
  if found == new_contents { return none }

  // Where there was no file, an empty one holds nobody's work.
  is_changed = if @contents is some(known) { found != known.value } else { not found.is_empty() }
  var reasons = List<Reason>()
  if is_changed { reasons.push(:changed_by_someone_else) }
  if @standing is :redrafted { reasons.push(:redrafted) }
  if reasons.is_empty() { none } else { Conflict { found: Frozen.of(copy found), reasons } }
}

// A save that fails may have replaced the file first, and one that asks has found something else.
pub fn KnownFile.doubt(edit self) {
  if @standing is :up_to_date(_) { @standing = :in_doubt }
}

// The user has agreed to lose what was found, so a save won't ask about that again.
pub fn KnownFile.give_up(edit self, conflict: Conflict) {
  @contents = conflict.found
  @standing = :in_doubt
}
