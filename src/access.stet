// Who may see and do what. Queries and mutations get their private rows from these functions, and
// don't test the user themselves.
import calls
import server/backend { Staff, Tx, User }
import server/private_rows { Private }
import ./inquiry { Inquiry }
import ./roles { Role }
import ./search { Notes, Search }
import ./source { Source }
import ./state { State }
import ./subject_index { IndexEntry }
import ./subjects { Subject }

// An inquiry, with what's needed to save it again.
pub data InquiryFile { id: Text, asker_id: Text, inquiry: Inquiry }

pub const was_withdrawn = "This inquiry has been withdrawn."

// ## Askers

// Returns none if the row is someone else's.
pub fn own<T>(user: User, stored: Private<T>) -> read T? {
  from stored

  claim (result is not none) == (stored.owner == user.id)

  stored.read(private_rows.read_as(user.id))
}

// Someone else's inquiry gets the same refusal as one that doesn't exist.
pub fn own_inquiry(db: State, user: User, id: Str) -> Inquiry {
  stored = db.inquiries.get(id) else fail no_such_inquiry()
  copy (own(user, stored) else fail no_such_inquiry())
}

pub fn own_file(db: State, user: User, id: Str) -> InquiryFile {
  InquiryFile { id, asker_id: user.id, inquiry: own_inquiry(db, user, id) }
}

pub fn own_inquiries(db: State, user: User) -> List<(Text, Inquiry)> {
  claim every id: Text {
    if db.inquiries.row(id)?.owner == user.id {
      any (listed, _) in result { listed == id }
    }
  }

  claim every (id, asked) in result {
    db.inquiries.row(id) is some(stored)
      and own(user, stored) is some(saved)
      and identical(saved, asked)
  }

  claim result.all_distinct(((id, _)) => id)
  claim every i in 1..result.size { result[i - 1].0 < result[i].0 }

  rows = db.inquiries.all_with_key(it => it.asker, user.id).to_list()
  rows.map(((id, stored)) => (id, copy (own(user, stored) else never)))
}

// ## Volunteers

// A volunteer may read any row. Only the server makes a Staff, and only for a volunteer or an
// admin.
pub fn as_volunteer<T>(_staff: Staff, stored: Private<T>) -> read T {
  from stored

  stored.read(private_rows.read_as(stored.owner)) else never
}

pub fn file(db: State, staff: Staff, id: Str) -> InquiryFile {
  stored = db.inquiries.get(id) else fail no_such_inquiry()
  open_file(staff, id, stored)
}

// `file`, for claims.
pub spec fn file_in(db: State, staff: Staff, id: Text) -> InquiryFile? {
  open_file(staff, id, try db.inquiries.row(id))
}

pub fn file_to_change(db: State, staff: Staff, id: Str) -> InquiryFile {
  found = file(db, staff, id)
  if found.inquiry.status is :withdrawn { fail calls.invalid(was_withdrawn) }
  found
}

// Returns what `pick` takes from each inquiry. They're opened one at a time, since strangers can
// write more than fits in a request's memory. So take only what's short.
pub fn pick_from_files<T: Owned>(db: State, staff: Staff, pick: fn(InquiryFile) -> T?) -> List<T> {
  var picked = List<T>()
  for row in db.inquiries.all() {
    if pick(open_file(staff, row.key(), row.value())) is some(part) { picked.push(part) }
  }

  picked
}

// The subjects of everyone's unanswered inquiries. An asker gets none.
pub fn asked_subjects(db: State, user: User) -> List<Subject> {
  claim if user.role < Role.volunteer.rank() { result.is_empty() }

  if user.role < Role.volunteer.rank() { return [] }
  var found = List<Subject>()
  for row in db.inquiries.all() {
    stored = row.value()
    asked = stored.read(private_rows.read_as(stored.owner)) else never
    if asked.is_unanswered() { found.push(asked.subject) }
  }

  found
}

// All of the names in the index. An asker gets none.
pub fn indexed_subjects(db: State, user: User) -> List<Subject> {
  claim if user.role < Role.volunteer.rank() { result.is_empty() }

  if user.role < Role.volunteer.rank() { return [] }
  db.index.all().values().flat_map(entry => entry.names())
}

pub fn source(db: State, _staff: Staff, id: Str) -> Source {
  db.sources.get(id) else fail calls.not_found("That source is no longer in the catalog.")
}

pub fn index_entry(db: State, _staff: Staff, id: Str) -> IndexEntry {
  db.index.get(id) else fail calls.not_found("That entry is no longer in the index.")
}

pub fn notes(db: State, staff: Staff, inquiry_id: Str, source_id: Str) -> Notes {
  stored = db.notes.get((inquiry_id, source_id)) else fail no_such_search()
  copy as_volunteer(staff, stored)
}

pub fn may_change_search(user_id: Str, rank: Int, made: Search) -> Bool {
  made.volunteer_id == user_id or rank >= Role.admin.rank()
}

pub fn check_may_change_search(db: State, tx: Tx, inquiry_id: Str, source_id: Str) {
  made = db.searches.get((inquiry_id, source_id)) else fail no_such_search()
  if not may_change_search(tx.user_id, tx.role, made) {
    fail calls.forbidden("Only the volunteer who logged this search, or an admin, can change it.")
  }
}

pub fn open_file(staff: Staff, id: Str, stored: Private<Inquiry>) -> InquiryFile {
  InquiryFile { id, asker_id: stored.owner, inquiry: as_volunteer(staff, stored) }
}

fn no_such_inquiry() -> calls.CallError { calls.not_found("We couldn't find that inquiry.") }
fn no_such_search() -> calls.CallError { calls.not_found("That search has been struck out.") }
