// A change to the catalog, and which inquiries that moves.
import server/backend { Staff }
import ./access { InquiryFile, file_in }
import ./leads { has_lead, is_lead }
import ./put_back
import ./source { Source }
import ./state { State }
import ./steps { has_moved }

// `was` is none for a source that's being added, and `becomes` for one that's being removed.
pub data SourceChange { id: Text, was: Source?, becomes: Source? }

fn would_match(db: State, version: Source?, file: InquiryFile) -> Bool {
  version is some(held) and leads.matches(db.index, held, file.inquiry)
}

pub fn SourceChange.brings_back(self, db: State, file: InquiryFile) -> Bool {
  file.inquiry.status is :waiting
    and would_match(db, @becomes, file)
    and not would_match(db, @was, file)
    and not db.searches.has((file.id, @id))
}

fn SourceChange.stops_matching(self, db: State, file: InquiryFile) -> Bool {
  would_match(db, @was, file) and not would_match(db, @becomes, file)
}

// Changes the catalog, and moves each inquiry that this affects.
pub fn SourceChange.save(self, edit db: State, staff: Staff, now: Moment) {
  if @becomes is some(held) { db.sources.put(@id, held) } else { db.sources.remove(@id) }

  spec start = db
  ids = db.inquiries.all().keys()
  for done, id in ids {
    // The proofs of `State.rules` need to know which rows this loop has changed, and how.
    invariant every other: Text {
      if ids[..done].has(other) and file_in(start, staff, other) is some(earlier) {
        if @becomes is some(held)
            and earlier.inquiry.status is :waiting
            and is_lead(start, other, earlier.inquiry, @id)
            and not (@was is some(was) and leads.is_match(start.index, was, earlier.inquiry)) {
          has_moved(db, staff, earlier, :returned, :returned(held.title))
        } else {
          identical(db.inquiries.row(other), start.inquiries.row(other))
            or (earlier.inquiry.status is :returned
              and not has_lead(start, other, earlier.inquiry)
              and has_moved(db, staff, earlier, :waiting, :put_back))
        }
      } else {
        identical(db.inquiries.row(other), start.inquiries.row(other))
      }
    }

    file = access.file(db, staff, id)
    if @becomes is some(held) and @brings_back(db, file) {
      steps.record(edit db, file, :returned(held.title), now)
      prove has_moved(db, staff, file, :returned, :returned(held.title))
    } else if put_back.is_due(db, file, none, () => @stops_matching(db, file)) {
      steps.record(edit db, file, :put_back, now)
      prove has_moved(db, staff, file, :waiting, :put_back)
    }
  }
}
