// Bringing waiting inquiries back to the desk.
import calls
import server/backend { Staff, Tx }
import ./access
import ./access { InquiryFile }
import ./inquiry { Status, Step }
import ./leads { has_lead, is_lead }
import ./source { Source }
import ./state { State }
import ./steps

// `was` is none for a source that's being added, and `becomes` for one that's being removed.
pub data SourceChange { id: Text, was: Source?, becomes: Source? }

fn would_match(db: State, version: Source?, file: InquiryFile) -> Bool {
  version is some(held) and leads.matches(db.index, held, file.inquiry)
}

pub fn SourceChange.brings_back(self, db: State, file: InquiryFile) -> Bool {
  file.inquiry.status is :waiting
    and would_match(db, @becomes, file)
    and not would_match(db, @was, file)
    and not db.searches.has((file.id, @id))
}

// Otherwise a slip in the catalog would cost each asker a second report that nothing turned up.
fn SourceChange.puts_back(self, db: State, file: InquiryFile) -> Bool {
  file.inquiry.status is :returned
    and would_match(db, @was, file)
    and not would_match(db, @becomes, file)
    and has_returned_for_nothing(db, file)
}

// Whether it has no lead, and hasn't been searched since it last returned.
pub fn has_returned_for_nothing(db: State, file: InquiryFile) -> Bool {
  claim if result { not has_lead(db, file.id, file.inquiry) }

  is_unsearched_since_return(db, file) and leads.for_inquiry(db, file.id, file.inquiry).is_empty()
}

pub fn is_unsearched_since_return(db: State, file: InquiryFile) -> Bool {
  returned_at = file.inquiry.history.last_where(it => it.step is :returned(_))?.at else return false
  db.searches.all().under(file.id).values().all(made => made.searched_at < returned_at)
}

// Changes the catalog, and moves each inquiry that this affects.
pub fn SourceChange.save(self, edit db: State, staff: Staff, now: Moment) {
  if @becomes is some(held) { db.sources.put(@id, held) } else { db.sources.remove(@id) }

  spec start = db
  ids = db.inquiries.all().keys()
  for done, id in ids {
    // The proofs of `State.rules` need to know which rows this loop has changed, and how.
    invariant every other: Text {
      if ids[..done].has(other) and file_in(start, staff, other) is some(earlier) {
        if @becomes is some(held)
            and earlier.inquiry.status is :waiting
            and is_lead(start, other, earlier.inquiry, @id)
            and not (@was is some(was) and leads.is_match(start.index, was, earlier.inquiry)) {
          has_moved(db, staff, earlier, :returned, :returned(held.title))
        } else {
          identical(db.inquiries.row(other), start.inquiries.row(other))
            or (earlier.inquiry.status is :returned
              and not has_lead(start, other, earlier.inquiry)
              and has_moved(db, staff, earlier, :waiting, :put_back))
        }
      } else {
        identical(db.inquiries.row(other), start.inquiries.row(other))
      }
    }

    file = access.file(db, staff, id)
    if @becomes is some(held) and @brings_back(db, file) {
      steps.record(edit db, file, :returned(held.title), now)
      prove has_moved(db, staff, file, :returned, :returned(held.title))
    } else if @puts_back(db, file) {
      steps.record(edit db, file, :put_back, now)
      prove has_moved(db, staff, file, :waiting, :put_back)
    }
  }
}

pub spec fn file_in(db: State, staff: Staff, id: Text) -> InquiryFile? {
  access.open_file(staff, id, try db.inquiries.row(id))
}

pub spec fn has_moved(
  db: State,
  staff: Staff,
  was: InquiryFile,
  status: Status,
  step: Step,
) -> Bool {
  file_in(db, staff, was.id) is some(moved)
    and moved.inquiry.status == status
    and moved.asker_id == was.asker_id
    and moved.inquiry.subject == was.inquiry.subject
    and moved.inquiry.years == was.inquiry.years
    and moved.inquiry.question == was.inquiry.question
    and moved.inquiry.kind == was.inquiry.kind
    and moved.inquiry.asked_at == was.inquiry.asked_at
    and moved.inquiry.history.size == was.inquiry.history.size + 1
    and moved.inquiry.history[..was.inquiry.history.size] == was.inquiry.history
    and moved.inquiry.history[was.inquiry.history.size].step == step
}

// For a lead that was left unsearched when nothing was reported.
export mutation bring_back(staff: Staff, edit db: State, edit tx: Tx, id: Text) {
  file = access.file_to_change(db, staff, id)
  best = leads.best(db, id, file.inquiry)
    else fail calls.invalid("No unsearched source shares this inquiry's subject and years.")

  steps.record(edit db, file, :returned(best.source.title), tx.now)
}
