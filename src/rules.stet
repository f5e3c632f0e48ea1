// The tests behind the rules in `State.rules`. Each compares the data before and after one change.
import server/private_rows { Private }
import server/saved_state { Tx }
import ./inquiry { Inquiry, Status }
import ./leads
import ./roles { Role }
import ./search { notes_owner }
import ./state { SearchKey, State }

// No query or mutation can reach this, as main.stet claims.
fn opened(stored: Private<Inquiry>) -> read Inquiry {
  from stored

  stored.read(private_rows.read_as(stored.owner)) else never
}

fn status_in(db: State, id: Str) -> Status? { opened(try db.inquiries.get(id)).status }

fn is_by_volunteer(tx: Tx) -> Bool { tx.role >= Role.volunteer.rank() }

// ## Who may change what

pub fn may_set_names(before: State, after: State, tx: Tx) -> Bool {
  is_by_volunteer(tx) or after.names.all_changes(before.names, (id, _, _) => id == tx.user_id)
}

pub fn may_change_catalog(before: State, after: State, tx: Tx) -> Bool {
  is_by_volunteer(tx) or after.sources.all_changes(before.sources, (_, _, _) => false)
}

pub fn keeps_askers(before: State, after: State, tx: Tx) -> Bool {
  after.inquiries.all_changes(before.inquiries, (_, old_row, new_row) => {
    new_row?.owner == (old_row?.owner else tx.user_id)
  })
}

pub fn may_change_inquiries(before: State, after: State, tx: Tx) -> Bool {
  after.inquiries.all_changes(before.inquiries, (_, old_row, new_row) => {
    row = new_row else return true
    match opened(row).status {
      :withdrawn => row.owner == tx.user_id
      :open if old_row is none => true
      else => is_by_volunteer(tx)
    }
  })
}

pub fn may_log_searches(before: State, after: State, tx: Tx) -> Bool {
  after.searches.all_new_values(
    before.searches,
    made => made.volunteer_id,
    id => is_by_volunteer(tx) and id == tx.user_id,
  )
}

pub fn may_change_searches(before: State, after: State, tx: Tx) -> Bool {
  after.searches.all_changes(before.searches, (key, _, _) => may_change_search(before, key, tx))
    and after.notes.all_changes(before.notes, (key, _, _) => may_change_search(before, key, tx))
}

fn may_change_search(db: State, key: SearchKey, tx: Tx) -> Bool {
  is_anothers = db.searches.get(key) is some(made) and made.volunteer_id != tx.user_id
  if is_anothers { tx.role >= Role.admin.rank() } else { is_by_volunteer(tx) }
}

pub fn holds_notes_back(before: State, after: State) -> Bool {
  after.notes.all_new_values(before.notes, row => row.owner, owner => owner == notes_owner)
}

// ## What has to be kept

pub fn keeps_searched_sources(before: State, after: State) -> Bool {
  after.searches.all_changes(
    before.searches,
    (key, _, made) => made is none or after.sources.has(key.1),
  )
    and after.sources.all_changes(before.sources, (id, _, held) => {
      held is not none or after.searches.count_by(it => it.source, id) == 0
    })
}

// A volunteer couldn't open an inquiry if one of its searches had no notes.
pub fn keeps_notes_with_searches(before: State, after: State) -> Bool {
  after.searches.all_changes(before.searches, (key, _, _) => is_paired(after, key))
    and after.notes.all_changes(before.notes, (key, _, _) => is_paired(after, key))
}

fn is_paired(db: State, key: SearchKey) -> Bool { db.searches.has(key) == db.notes.has(key) }

pub fn leaves_withdrawn_alone(before: State, after: State) -> Bool {
  after.inquiries.all_old_rows(before.inquiries, row => opened(row).status != :withdrawn)
    and after.searches.all_changes(
      before.searches,
      (key, _, _) => status_in(before, key.0) != :withdrawn,
    )
    and after.notes.all_changes(before.notes, (key, _, _) => status_in(before, key.0) != :withdrawn)
}

pub fn keeps_answers(before: State, after: State) -> Bool {
  after.inquiries.all_changes(before.inquiries, (id, _, _) => {
    status_in(before, id) != :answered or status_in(after, id) == :answered
  })
}

// ## Returning to the desk

fn has_lead(db: State, id: Str, source_id: Str) -> Bool {
  stored = db.inquiries.get(id) else return false
  held = db.sources.get(source_id) else return false
  leads.matches(held, opened(stored)) and not db.searches.has((id, source_id))
}

pub fn returns_only_for_leads(before: State, after: State) -> Bool {
  after.inquiries.all_changes(before.inquiries, (id, _, _) => {
    has_returned =
      status_in(before, id) == :waiting and status_in(after, id) is some(:open | :returned)
    not has_returned or after.sources.all().keys().any(source_id => has_lead(after, id, source_id))
  })
}

// A lead can come from a change to a source, an inquiry or a search.
pub fn misses_no_new_lead(before: State, after: State) -> Bool {
  after.sources.all_changes(before.sources, (source_id, _, _) => {
    after.inquiries.all().keys().all(id => not is_missed(before, after, id, source_id))
  })
    and after.inquiries.all_changes(before.inquiries, (id, _, _) => {
      status_in(after, id) != :waiting
        or after.sources.all().keys().all(source_id => not is_missed(before, after, id, source_id))
    })
    and after.searches.all_changes(
      before.searches,
      (key, _, _) => not is_missed(before, after, key.0, key.1),
    )
}

fn is_missed(before: State, after: State, id: Str, source_id: Str) -> Bool {
  status_in(after, id) == :waiting
    and has_lead(after, id, source_id)
    and not has_lead(before, id, source_id)
}
