// The files that the command line names, which saving and exporting both have to respect.
import io

// `folder` is the one that the plan's path is in.
pub data Files { topics: Path, subscriptions: Path, plan: Path, folder: Path }

// How long a save or an export waits for its turn. Even a large plan takes well under a second to
// write.
pub const longest_wait = 5s

// Returns true if the path leads to one of the inputs, as it may through a link.
pub fn Files.is_input(self, path: Path) -> Bool {
  claim if succeeds and not result {
    io.is_same_file(path, @topics) returned false
      and io.is_same_file(path, @subscriptions) returned false
  }

  io.is_same_file(path, @topics) or io.is_same_file(path, @subscriptions)
}
