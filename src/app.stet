// The state of the interface, and what the user can do to it. Nothing here uses a port.
import ./names { Name }

// The view copies this for every key, so whatever is large is Frozen.
pub data App { topics: Frozen<List<Name>>, selected_row: Size = 0 }

pub fn App.new(take topics: List<Name>) -> App { App { topics: Frozen.of(topics) } }
