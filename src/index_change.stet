// What may be done to the subject index, and which inquiries that moves.
import calls
import server/backend { Staff }
import ./access { InquiryFile, file_in }
import ./lead_finder { LeadFinder }
import ./leads { has_lead, has_new_lead }
import ./put_back
import ./state { State }
import ./steps { has_moved, has_returned }
import ./subject_index { IndexEntry, SubjectIndex, above, entries_named, is_free }
import ./subjects { Subject }

// `becomes` is none for an entry that's being removed.
pub data IndexChange { id: Text, becomes: IndexEntry? }

// ## Refusals
// They name no field, since its list of suggestions would open and cover the reason.

// Edits the index, or fails with the reason for refusing. The caller then discards the edit.
fn IndexChange.apply(self, edit index: SubjectIndex) {
  if @becomes is some(entry) {
    check_names_are_free(index, @id, entry)
    if entry.part_of is some(whole_id) and is_within(index, whole_id, @id) {
      fail calls.invalid("An entry can't be part of itself, or of one of its own parts.")
    }

    index.put(@id, entry)
  } else {
    index.remove(@id)
  }

  ids = index.all().keys()
  if ids.any(id => above(index, id) is some(whole_id) and not index.has(whole_id)) {
    fail calls.invalid(
      if @becomes is none {
        "Other entries are part of this one. Move or remove them first."
      } else {
        "The entry that it was to be part of has been removed."
      }
    )
  }

  // An entry that moves takes its parts with it, so it may be one of those that's too deep.
  if ids.any(id => is_too_deep(index, id)) {
    fail calls.invalid(
      "That would make a fourth level. There can be three, such as a parish, a street and a house."
    )
  }
}

fn check_names_are_free(index: SubjectIndex, id: Str, entry: IndexEntry) {
  claim succeeds == every match_key: Text {
    if entry.has_name(match_key) { is_free(index, id, match_key) }
  }

  check_is_free(index, id, entry.heading)
  for other in entry.other_names { check_is_free(index, id, other) }
}

fn check_is_free(index: SubjectIndex, id: Str, subject: Subject) {
  claim succeeds == is_free(index, id, subject.match_key)

  holder_id = entries_named(index, subject.match_key).first_where(it => it != id) else return
  holder = index.get(holder_id) else never
  fail calls.invalid("“{subject.name}” is already a name of the entry “{holder.heading.name}”.")
}

fn is_within(index: SubjectIndex, id: Str, whole_id: Str) -> Bool {
  if id == whole_id { return true }
  next = above(index, id) else return false
  next == whole_id or above(index, next) == whole_id
}

fn is_too_deep(index: SubjectIndex, id: Str) -> Bool {
  above(index, id) is some(second)
    and above(index, second) is some(third)
    and above(index, third) is not none
}

// ## Moving inquiries

// Only the difference between the leads before and after a change counts.
pub type Difference { before: LeadFinder, after: LeadFinder }

// Fails if the change would be refused.
pub fn IndexChange.difference(self, db: State) -> Difference {
  var changed = copy db.index
  @apply(edit changed)
  Difference { before: LeadFinder(db.sources, db.index), after: LeadFinder(db.sources, changed) }
}

// Returns the title of the source for which the inquiry comes back, if it does.
pub fn Difference.brings_back(self, db: State, file: InquiryFile) -> Text? {
  claim if @after.is_for(db) and identical(@before.sources, db.sources) {
    (result is not none)
      == (file.inquiry.status is :waiting
        and has_new_lead(db, file.id, file.inquiry, @before.index, file.inquiry))
  }

  if file.inquiry.status is not :waiting { return none }
  source_id = try @after.best_new_lead(@before, db.searches, file.id, file.inquiry, file.inquiry)
  db.sources.get(source_id)?.title else panic("a lead is in the catalog")
}

fn Difference.had_lead(self, db: State, file: InquiryFile) -> Bool {
  @before.has_lead(db.searches, file.id, file.inquiry)
}

// Changes the index, and moves each inquiry that this affects.
pub fn IndexChange.save(self, edit db: State, staff: Staff, now: Moment) {
  before = LeadFinder(db.sources, db.index)
  @apply(edit db.index)
  difference = Difference { before, after: LeadFinder(db.sources, db.index) }

  spec start = db
  ids = db.inquiries.all().keys()
  for done, id in ids {
    // The proofs of `State.rules` need to know which rows this loop has changed, and how.
    invariant every other: Text {
      if ids[..done].has(other) and file_in(start, staff, other) is some(earlier) {
        if earlier.inquiry.status is :waiting
            and has_new_lead(start, other, earlier.inquiry, (old db).index, earlier.inquiry) {
          has_returned(db, staff, earlier)
        } else {
          identical(db.inquiries.row(other), start.inquiries.row(other))
            or (earlier.inquiry.status is :returned
              and not has_lead(start, other, earlier.inquiry)
              and has_moved(db, staff, earlier, :waiting, :put_back))
        }
      } else {
        identical(db.inquiries.row(other), start.inquiries.row(other))
      }
    }

    file = access.file(db, staff, id)
    if difference.brings_back(db, file) is some(title) {
      steps.record(edit db, file, :returned(title), now)
      prove has_returned(db, staff, file)
    } else if put_back.is_due(db, file, difference.after, () => difference.had_lead(db, file)) {
      steps.record(edit db, file, :put_back, now)
      prove has_moved(db, staff, file, :waiting, :put_back)
    }
  }
}
