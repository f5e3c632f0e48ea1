// Keeping the log of searches.
import calls { Edit, Seen }
import server/backend { Staff, Tx }
import server/private_rows { Private }
import ./access
import ./account
import ./leads
import ./search { NoteText, Notes, Outcome, Search, notes_owner }
import ./state { State }
import ./steps

// A search's notes, as a volunteer types and reads them.
pub data Findings { outcome: Outcome = :nothing, text: NoteText = "" }

pub fn Findings.new(saved: Notes) -> Findings {
  Findings { outcome: saved.outcome, text: saved.text }
}

fn Findings.to_saved(self) -> Notes { Notes { outcome: @outcome, text: @text } }

// The source needn't be a lead, since a volunteer may follow a hunch.
export mutation log(
  staff: Staff,
  edit db: State,
  edit tx: Tx,
  inquiry_id: Text,
  source_id: Text,
  notes: Findings,
) {
  file = access.file_to_change(db, staff, inquiry_id)
  _ = access.source(db, staff, source_id)
  if db.searches.get((inquiry_id, source_id)) is some(earlier) {
    name = account.name_of(db, earlier.volunteer_id)
    fail calls.invalid("{name} has already logged a search of this source for this inquiry.")
  }

  db.searches.insert((inquiry_id, source_id), Search {
    volunteer_id: tx.user_id,
    searched_at: tx.now,
    history_size: file.inquiry.history.size,
  })

  db.notes.put((inquiry_id, source_id), Private(notes_owner, notes.to_saved()))
}

export mutation amend(
  staff: Staff,
  edit db: State,
  edit tx: Tx,
  inquiry_id: Text,
  source_id: Text,
  change: Edit<Findings>,
) -> Findings {
  _ = access.file_to_change(db, staff, inquiry_id)
  access.check_may_change_search(db, tx, inquiry_id, source_id)
  amended = change.over(Findings(access.notes(db, staff, inquiry_id, source_id)))
  db.notes.put((inquiry_id, source_id), Private(notes_owner, amended.to_saved()))
  amended
}

// For a search that was logged by mistake, or needs doing again. Its source may then be a lead.
export mutation strike_out(
  staff: Staff,
  edit db: State,
  edit tx: Tx,
  inquiry_id: Text,
  source_id: Text,
  seen: Seen<Findings>,
) {
  file = access.file_to_change(db, staff, inquiry_id)
  access.check_may_change_search(db, tx, inquiry_id, source_id)
  seen.check_unchanged(Findings(access.notes(db, staff, inquiry_id, source_id)))
  db.searches.remove((inquiry_id, source_id))
  db.notes.remove((inquiry_id, source_id))

  held = access.source(db, staff, source_id)
  if file.inquiry.status is :waiting and leads.matches(db.index, held, file.inquiry) {
    spec title = held.title
    steps.record(edit db, file, :returned(held.title), tx.now)

    // The proofs of `State.rules` need to know how the row has changed.
    prove steps.has_moved(db, staff, file, :returned, :returned(title))
  }
}
