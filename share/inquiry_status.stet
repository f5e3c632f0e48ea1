// Where an inquiry stands. This is saved, and both the server and the page ask about it.

// An inquiry is on the desk while it's `open` or `returned`. It's `waiting` once the asker has been
// told that nothing turned up.
pub type Status = open | waiting | returned | answered | withdrawn

// Whether the asker is still hoping for an answer.
pub fn Status.is_unanswered(self) -> Bool { self is :open | :waiting | :returned }
