// A search of one source for one inquiry, as it's saved. The asker may know that it was made, so
// its notes are saved apart from it.

pub data Search {
  volunteer_id: Text,
  searched_at: Moment,
  // How many steps the inquiry's history had. Times alone can tie, or go backward with the clock.
  // It's none in a search that the first release saved.
  history_size: Size? = none,
}

// Whether it was logged before the step at this position in its inquiry's history.
pub fn Search.is_before(self, position: Int, step_at: Moment) -> Bool {
  if @history_size is some(size) { size <= position } else { @searched_at <= step_at }
}

pub type Outcome = nothing | found
pub type NoteText = Text where it.char_count() <= 5_000, "Keep the notes to 5,000 characters."

pub data Notes { outcome: Outcome = :nothing, text: NoteText = "" }

// No account has this id, so notes are never anyone's own, even a former volunteer's.
pub const notes_owner = "the volunteers"
