// Text that tests in several files look for, on the screen or in a plan.

pub const exported = "Exported new-topics.txt and new-subscriptions.txt."

// The question before a save replaces a plan that was redrafted.
pub const differs = "The saved plan differs from this one"

// Drops all white space, so that JSON can be compared however it's laid out.
pub fn compact(text: Str) -> Text { text.words().list().join("") }
