// Bringing waiting inquiries back to the desk.
import calls
import server/backend { Staff, Tx }
import ./access
import ./access { InquiryFile }
import ./leads
import ./source { Source }
import ./state { State }
import ./steps

// A source as it's being saved. `was` is none for a new one.
pub data Arrival { source_id: Text, was: Source?, source: Source }

pub fn Arrival.brings_back(self, db: State, file: InquiryFile) -> Bool {
  file.inquiry.status is :waiting
    and leads.matches(@source, file.inquiry)
    and not db.searches.has((file.id, @source_id))
    and not (@was is some(earlier) and leads.matches(earlier, file.inquiry))
}

// Saves the source, and brings back each waiting inquiry for which it has become a lead.
pub fn receive(edit db: State, staff: Staff, arrival: Arrival, now: Moment) {
  db.sources.put(arrival.source_id, arrival.source)
  spec start = db
  ids = db.inquiries.all().keys()
  for done, id in ids {
    // The proofs of `State.rules` need to know which rows this loop has changed, and how.
    invariant every other: Text {
      if ids[..done].has(other) and is_due(start, staff, arrival, other) {
        has_returned(start, db, staff, other)
      } else {
        identical(db.inquiries.row(other), start.inquiries.row(other))
      }
    }

    file = access.file(db, staff, id)
    if arrival.brings_back(db, file) {
      steps.record(edit db, file, :returned(arrival.source.title), now)
      prove has_returned(start, db, staff, id)
    }
  }
}

spec fn is_due(db: State, staff: Staff, arrival: Arrival, id: Text) -> Bool {
  db.inquiries.row(id) is some(stored)
    and arrival.brings_back(db, access.open_file(staff, id, stored))
}

spec fn has_returned(before: State, after: State, staff: Staff, id: Text) -> Bool {
  old_row = before.inquiries.row(id) else return false
  new_row = after.inquiries.row(id) else return false
  (was, now) = (access.as_volunteer(staff, old_row), access.as_volunteer(staff, new_row))
  new_row.owner == old_row.owner
    and now.status == :returned
    and now.subject == was.subject
    and now.years == was.years
}

// For a lead that was left unsearched when nothing was reported.
export mutation bring_back(staff: Staff, edit db: State, edit tx: Tx, id: Text) {
  file = access.file_to_change(db, staff, id)
  found = leads.for_inquiry(db, id, file.inquiry)
  best = found.first()
    else fail calls.invalid("No unsearched source shares this inquiry's subject and years.")

  steps.record(edit db, file, :returned(best.source.title), tx.now)
}
