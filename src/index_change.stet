// What may be done to the subject index, and which inquiries that moves.
import calls
import server/backend { Staff }
import ./access
import ./access { InquiryFile }
import ./lead_finder { LeadFinder }
import ./returns { is_unsearched_since_return }
import ./state { State }
import ./steps
import ./subject_index { IndexEntry, SubjectIndex, above, entries_named }
import ./subjects { Subject }

// `becomes` is none for an entry that's being removed.
pub data IndexChange { id: Text, becomes: IndexEntry? }

// ## Refusals
// They name no field, since its list of suggestions would open and cover the reason.

// Returns the index as this change would leave it, or fails with the reason for refusing it.
fn IndexChange.tried_on(self, index: SubjectIndex) -> SubjectIndex {
  if @becomes is some(entry) {
    check_names_are_free(index, @id, entry)
    if entry.part_of is some(whole_id) { check_may_be_part_of(index, @id, whole_id) }
  } else if index.all().keys().any(other => above(index, other) == @id) {
    fail calls.invalid("Other entries are part of this one. Move or remove them first.")
  }

  var changed = copy index
  @apply(edit changed)

  // An entry that moves takes its parts with it, so it may be one of those that's too deep.
  for id in changed.all().keys() {
    if is_too_deep(changed, id) {
      fail calls.invalid(
        "That would make a fourth level. There can be three, such as a parish, a street and a house."
      )
    }
  }

  changed
}

fn IndexChange.apply(self, edit index: SubjectIndex) {
  if @becomes is some(entry) { index.put(@id, entry) } else { index.remove(@id) }
}

fn check_names_are_free(index: SubjectIndex, id: Str, entry: IndexEntry) {
  check_is_free(index, id, entry.heading)
  for other in entry.other_names { check_is_free(index, id, other) }
}

fn check_is_free(index: SubjectIndex, id: Str, subject: Subject) {
  holder_id = entries_named(index, subject.match_key).first_where(it => it != id) else return
  holder = index.get(holder_id) else never
  fail calls.invalid("“{subject.name}” is already a name of the entry “{holder.heading.name}”.")
}

fn check_may_be_part_of(index: SubjectIndex, id: Str, whole_id: Str) {
  next_id = above(index, whole_id)
  if whole_id == id or next_id == id or (next_id is some(next) and above(index, next) == id) {
    fail calls.invalid("An entry can't be part of itself, or of one of its own parts.")
  }

  if not index.has(whole_id) {
    fail calls.invalid("The entry that it was to be part of has been removed.")
  }
}

fn is_too_deep(index: SubjectIndex, id: Str) -> Bool {
  above(index, id) is some(second)
    and above(index, second) is some(third)
    and above(index, third) is not none
}

// ## Moving inquiries

// Only the difference between the leads before and after a change counts.
pub type Difference { before: LeadFinder, after: LeadFinder }

// Fails if the change would be refused.
pub fn IndexChange.difference(self, db: State) -> Difference {
  changed = @tried_on(db.index)
  Difference { before: LeadFinder(db.sources, db.index), after: LeadFinder(db.sources, changed) }
}

// Returns the title of the source for which the inquiry comes back, if it does.
pub fn Difference.brings_back(self, db: State, file: InquiryFile) -> Text? {
  if file.inquiry.status is not :waiting { return none }
  source_id = try @after.best_new_lead(@before, db.searches, file.id, file.inquiry)
  db.sources.get(source_id)?.title else panic("a lead is in the catalog")
}

fn Difference.puts_back(self, db: State, file: InquiryFile) -> Bool {
  file.inquiry.status is :returned
    and not @after.has_lead(db.searches, file.id, file.inquiry)
    and @before.has_lead(db.searches, file.id, file.inquiry)
    and is_unsearched_since_return(db, file)
}

// Changes the index, and moves each inquiry that this affects.
pub fn IndexChange.save(self, edit db: State, staff: Staff, now: Moment) {
  difference = @difference(db)
  @apply(edit db.index)

  for id in db.inquiries.all().keys() {
    file = access.file(db, staff, id)
    if difference.brings_back(db, file) is some(title) {
      steps.record(edit db, file, :returned(title), now)
    } else if difference.puts_back(db, file) {
      steps.record(edit db, file, :put_back, now)
    }
  }
}
