// Keeping the log of searches.
import calls
import server/backend { Staff, Tx }
import server/private_rows { Private }
import ./access
import ./account
import ./search { NoteText, Notes, Outcome, Search, notes_owner }
import ./state { State }

// A search's notes, as a volunteer types and reads them.
pub data Findings { outcome: Outcome = :nothing, text: NoteText = "" }

pub fn Findings.new(saved: Notes) -> Findings {
  Findings { outcome: saved.outcome, text: saved.text }
}

fn Findings.to_saved(self) -> Notes { Notes { outcome: @outcome, text: @text } }

// The source needn't be a lead, since a volunteer may follow a hunch.
export mutation log(
  staff: Staff,
  edit db: State,
  edit tx: Tx,
  inquiry_id: Text,
  source_id: Text,
  notes: Findings,
) {
  _ = access.file_to_change(db, staff, inquiry_id)
  _ = access.source(db, staff, source_id)
  if db.searches.get((inquiry_id, source_id)) is some(earlier) {
    name = account.name_of(db, earlier.volunteer_id)
    fail calls.invalid("{name} has already logged a search of this source for this inquiry.")
  }

  db.searches.insert((inquiry_id, source_id), Search {
    volunteer_id: tx.user_id,
    searched_at: tx.now,
  })

  db.notes.put((inquiry_id, source_id), Private(notes_owner, notes.to_saved()))
}
