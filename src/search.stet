// A search of one source for one inquiry, as it's saved. The asker may know that it was made, so
// its notes are saved apart from it.

pub data Search { volunteer_id: Text, searched_at: Moment }

pub type Outcome = nothing | found
pub type NoteText = Text where it.char_count() <= 5_000, "Keep the notes to 5,000 characters."

pub data Notes { outcome: Outcome = :nothing, text: NoteText = "" }

// No account has this id, so notes are never anyone's own, even a former volunteer's.
pub const notes_owner = "the volunteers"
