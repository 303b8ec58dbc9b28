// The colors that the panels share. Each goes with a word or a sign, for a screen that has none.
import extra/tui { Style }

pub const plain = Style {}
pub const muted = Style { dim: true }
pub const changed = Style { color: :yellow }
pub const added = Style { color: :green }
pub const removed = Style { color: :red }
