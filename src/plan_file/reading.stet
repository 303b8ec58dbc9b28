// Reads back the user's choices from a plan's file.
part of plan_file

// `known` is the topics that the moves are to be made on. Fails if they seem to have been made
// there already.
pub fn decode_choices(contents: [u8], known: [Name]) -> Choices {
  claim if json.decode_strict<SavedPlan>(contents) returns file {
    fails == any name in known { is_only_new(file.names, name.join("/")) }
  }

  file = json.decode_strict<SavedPlan>(contents)
  if find_only_new(file.names, known) is some(path) { fail AlreadyApplied { path } }
  moves = file.moves.map(saved => match saved {
    :move(move) => Move.move_branch(name_of(move.branch), name_of(move.to))
    :swap(swap) => Move.swap_levels(name_of(swap.branch), swap.first - 1, swap.second - 1)
  })

  Choices { moves, is_following: file.follow == true }
}

fn name_of(saved: [SavedWord]) -> Name { saved.map(word => "{word}") }
