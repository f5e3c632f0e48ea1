// The tests behind the rules in `State.rules`. Each compares the data before and after one change.
import server/private_rows { Private }
import server/saved_state { Tx }
import ../share/inquiry_status { Status }
import ../share/message_limit { max_messages }
import ./inquiry { Event, Inquiry }
import ./lead_finder { LeadFinder }
import ./leads { has_lead, has_new_lead, is_lead }
import ./roles { Role }
import ./search { notes_owner }
import ./state { SearchKey, State }
import ./subject_index { IndexEntry, SubjectIndex, entries_named, is_free }

// No query or mutation can reach this, as main.stet claims.
fn opened(stored: Private<Inquiry>) -> read Inquiry {
  from stored

  stored.read(private_rows.read_as(stored.owner)) else never
}

fn status_in(db: State, id: Str) -> Status? { opened(try db.inquiries.get(id)).status }

fn is_by_volunteer(tx: Tx) -> Bool { tx.role >= Role.volunteer.rank() }

// Tests each inquiry that was edited, as it was and as it is.
fn all_edits(before: State, after: State, rule: fn(Text, Inquiry, Inquiry) -> Bool) -> Bool {
  after.inquiries.all_changes(before.inquiries, (id, old_row, new_row) => {
    (some(was), some(row)) = (old_row, new_row) else return true
    rule(id, opened(was), opened(row))
  })
}

// If the history has shrunk, there are none, and `keeps_records` refuses the change.
fn new_events(was: Inquiry, asked: Inquiry) -> [Event] {
  from asked

  asked.history[min(was.history.size, asked.history.size)..]
}

fn is_filed_alike(was: Inquiry, asked: Inquiry) -> Bool {
  asked.subject == was.subject and asked.years == was.years
}

// ## Withdrawn and answered inquiries

pub fn leaves_withdrawn_alone(before: State, after: State) -> Bool {
  after.inquiries.all_old_rows(before.inquiries, row => opened(row).status != :withdrawn)
    and after.searches.all_changes(
      before.searches,
      (key, _, _) => status_in(before, key.0) != :withdrawn,
    )
    and after.notes.all_changes(before.notes, (key, _, _) => status_in(before, key.0) != :withdrawn)
}

pub fn keeps_answers(before: State, after: State) -> Bool {
  after.inquiries.all_changes(before.inquiries, (id, _, _) => {
    status_in(before, id) != :answered or status_in(after, id) == :answered
  })
}

// ## Leads

pub fn returns_only_for_leads(before: State, after: State) -> Bool {
  finder = finder_for(before, after)
  after.inquiries.all_changes(before.inquiries, (id, _, _) => {
    has_returned =
      status_in(before, id) == :waiting and status_in(after, id) is some(:open | :returned)
    not has_returned or finds_any_lead(after, finder, id)
  })
}

// A lead can come from a change to a source, an inquiry, a search or the index.
pub fn misses_no_new_lead(before: State, after: State) -> Bool {
  finder = finder_for(before, after)
  after.sources.all_changes(before.sources, (source_id, _, _) => {
    after.inquiries.all().keys().all(id => not is_missed(before, after, id, source_id))
  })
    and after.inquiries.all_changes(before.inquiries, (id, _, _) => {
      // A change to the index can put back thousands, and `gains_a_lead` would read the sources of
      // each. One that has no lead has gained none, which the finder can tell at once.
      status_in(after, id) != :waiting
        or (finder is not none and not finds_any_lead(after, finder, id))
        or not gains_a_lead(before, after, id)
    })
    and after.searches.all_changes(
      before.searches,
      (key, _, _) => not is_missed(before, after, key.0, key.1),
    )
    and (if finder is some(quick) { misses_none_by_index(before, after, quick) } else { true })
}

fn is_missed(before: State, after: State, id: Str, source_id: Str) -> Bool {
  status_in(after, id) == :waiting
    and finds_lead(after, id, source_id)
    and not finds_lead(before, id, source_id)
}

fn gains_a_lead(before: State, after: State, id: Str) -> Bool {
  claim result == any source_id: Text {
    is_saved_lead(after, id, source_id) and not is_saved_lead(before, id, source_id)
  }

  claim if identical(before.sources, after.sources)
      and identical(before.searches, after.searches)
      and identical(before.index, after.index)
      and before.inquiries.row(id) is some(was)
      and after.inquiries.row(id) is some(row)
      and is_filed_alike(opened(was), opened(row)) {
    not result
  }

  stored = after.inquiries.get(id) else return false
  leads.sources_covering(after, opened(stored).subject)
    .any(source_id => finds_lead(after, id, source_id) and not finds_lead(before, id, source_id))
}

fn misses_none_by_index(before: State, after: State, finder: LeadFinder) -> Bool {
  proved require finder.is_for(after)
  claim if identical(before.sources, after.sources) {
    result == every id: Text {
      if after.inquiries.row(id) is some(stored) and opened(stored).status is :waiting {
        not has_new_lead(after, id, opened(stored), before.index, opened(stored))
      }
    }
  }

  earlier = LeadFinder(before.sources, before.index)
  after.inquiries.all().keys().all(id => {
    stored = after.inquiries.get(id) else return true
    asked = opened(stored)
    asked.status is not :waiting
      or finder.best_new_lead(earlier, after.searches, id, asked, asked) is none
  })
}

pub fn puts_back_only_without_leads(before: State, after: State) -> Bool {
  // Most changes put nothing back, and their proofs need it said apart from the finder.
  if all_edits(before, after, (_, was, asked) => not is_put_back(was, asked)) { return true }

  finder = finder_for(before, after)
  all_edits(before, after, (id, was, asked) => {
    not is_put_back(was, asked) or not finds_any_lead(after, finder, id)
  })
}

fn is_put_back(was: Inquiry, asked: Inquiry) -> Bool {
  claim result == any at in was.history.size..asked.history.size {
    asked.history[at].step is :put_back | :put_back_by_refiling
  }

  new_events(was, asked).any(it => it.step is :put_back | :put_back_by_refiling)
}

// ## Finding a lead
// A rule has to run, and the spec functions in leads.stet can't. These work out what they say.

// `is_lead`, for the inquiry as it's saved.
spec fn is_saved_lead(db: State, id: Text, source_id: Text) -> Bool {
  db.inquiries.row(id) is some(stored) and is_lead(db, id, opened(stored), source_id)
}

fn finds_lead(db: State, id: Str, source_id: Str) -> Bool {
  claim result == is_saved_lead(db, id, source_id)

  stored = db.inquiries.get(id) else return false
  held = db.sources.get(source_id) else return false
  leads.matches(db.index, held, opened(stored)) and not db.searches.has((id, source_id))
}

fn finds_any_lead(db: State, finder: LeadFinder?, id: Str) -> Bool {
  proved require if finder is some(quick) { quick.is_for(db) }
  claim result == (db.inquiries.row(id) is some(stored) and has_lead(db, id, opened(stored)))

  stored = db.inquiries.get(id) else return false
  asked = opened(stored)
  if finder is some(quick) { return quick.has_lead(db.searches, id, asked) }
  leads.sources_covering(db, asked.subject).any(source_id => finds_lead(db, id, source_id))
}

// A change to the index can move thousands of inquiries, which is too many to read the sources of
// each. Any other change is spared the making of a finder.
fn finder_for(before: State, after: State) -> LeadFinder? {
  claim if result is some(finder) { finder.is_for(after) }
  claim (result is none) == has_same_index(before, after)

  if has_same_index(before, after) { none } else { LeadFinder(after.sources, after.index) }
}

// ## Whose an inquiry is, and who may change it

pub fn keeps_askers(before: State, after: State, tx: Tx) -> Bool {
  after.inquiries.all_changes(before.inquiries, (_, old_row, new_row) => {
    new_row?.owner == (old_row?.owner else tx.user_id)
  })
}

pub fn may_change_inquiries(before: State, after: State, tx: Tx) -> Bool {
  after.inquiries.all_changes(before.inquiries, (_, old_row, new_row) => {
    row = new_row else return true  // `keeps_askers` refuses a deletion.
    asked = opened(row)
    old_stored = old_row else return may_add_inquiry(asked, tx)
    was = opened(old_stored)
    if asked.status is :withdrawn {
      return row.owner == tx.user_id and is_only_withdrawn(was, asked)
    }

    is_by_volunteer(tx)
      or is_only_added_to(was, asked)
      or is_return_by_upgrade(before, tx, was, asked)
  })
}

// `begins_on_desk` then refuses any status but the first, even from a volunteer.
fn may_add_inquiry(asked: Inquiry, tx: Tx) -> Bool {
  match asked.status {
    :open => asked.history.is_empty()
    :withdrawn => false
    else => is_by_volunteer(tx)
  }
}

// An asker can't refile an inquiry, or add a reply to it, on the way out.
fn is_only_withdrawn(was: Inquiry, asked: Inquiry) -> Bool {
  is_filed_alike(was, asked) and new_events(was, asked).all(it => it.step is :withdrawn)
}

// Nor can they with a message, though it may bring the inquiry back. `takes_messages` checks whose
// the inquiry is.
fn is_only_added_to(was: Inquiry, asked: Inquiry) -> Bool {
  is_filed_alike(was, asked)
    and has_new_message(was, asked)
    and new_events(was, asked).all(it => it.step is :message(_) | :returned(_))
}

// Nobody is signed in while respelling.stet brings inquiries back, and it does nothing else to
// them.
fn is_return_by_upgrade(before: State, tx: Tx, was: Inquiry, asked: Inquiry) -> Bool {
  not before.is_respelled
    and tx.user_id == ""
    and is_filed_alike(was, asked)
    and new_events(was, asked).all(it => it.step is :returned(_))
}

// ## An inquiry's history

pub fn keeps_records(before: State, after: State) -> Bool {
  all_edits(before, after, (_, was, asked) => {
    asked.question == was.question
      and asked.kind == was.kind
      and asked.asked_at == was.asked_at
      and asked.history.size >= was.history.size
      and asked.history[..was.history.size] == was.history
  })
}

pub fn records_refilings(before: State, after: State) -> Bool {
  all_edits(before, after, (_, was, asked) => {
    is_filed_alike(was, asked)
      or new_events(was, asked).any(it => it.step == :refiled(was.subject.name, was.years))
  })
}

pub fn begins_on_desk(before: State, after: State) -> Bool {
  after.inquiries.all_changes(before.inquiries, (id, old_row, _) => {
    old_row is not none or status_in(after, id) == :open
  })
}

// Only an inquiry that has `returned` can be put back without a reply, and only one that was
// waiting can have returned. So its asker has already been told that nothing turned up.
pub fn tells_askers(before: State, after: State) -> Bool {
  all_edits(before, after, (_, was, asked) => {
    added = new_events(was, asked)
    asked.status == was.status or match asked.status {
      :answered => added.any(it => it.step is :answered(_))
      :waiting => added.any(it => it.step is :nothing_found(_))
        or (was.status is :returned
          and added.any(it => it.step is :put_back | :put_back_by_refiling))
      :returned => was.status is :waiting and added.any(it => it.step is :returned(_))
      :withdrawn => added.any(it => it.step is :withdrawn)
      :open => false
    }
  })
}

// The other rules go by the status. If that lagged behind the history, an inquiry could return
// after its asker had seen it answered or withdrawn.
pub fn follows_new_steps(before: State, after: State) -> Bool {
  all_edits(before, after, (_, was, asked) => {
    new_events(was, asked).all(it => match it.step {
      :answered(_) => asked.status is :answered
      :nothing_found(_) | :put_back | :put_back_by_refiling => asked.status is :waiting
      :returned(_) => asked.status is :returned
      :withdrawn => asked.status is :withdrawn
      :refiled(_, _) | :message(_) => true
    })
  })
}

// ## Messages
// They're steps in the history, so `keeps_records` keeps them from being changed or lost.

pub fn takes_messages(before: State, after: State, tx: Tx) -> Bool {
  all_edits(before, after, (id, was, asked) => {
    not has_new_message(was, asked)
      or (before.inquiries.get(id)?.owner == tx.user_id
        and was.status is not :answered | :withdrawn
        and asked.message_count() <= max_messages)
  })
}

fn has_new_message(was: Inquiry, asked: Inquiry) -> Bool {
  new_events(was, asked).any(it => it.step is :message(_))
}

pub fn flags_messages(before: State, after: State, tx: Tx) -> Bool {
  all_edits(before, after, (id, was, asked) => {
    after.unread.has(id) == is_flagged_after(before.unread.has(id), was, asked)
  })
    and after.unread.all_changes(before.unread, (id, _, flag) => {
      (some(was), some(row)) = (before.inquiries.get(id), after.inquiries.get(id)) else return false
      is_marking = flag is none and is_by_volunteer(tx)
      is_marking or not new_events(opened(was), opened(row)).is_empty()
    })
}

// No other step touches the flag, so a change to the catalog, say, can't hide a message.
fn is_flagged_after(was_flagged: Bool, was: Inquiry, asked: Inquiry) -> Bool {
  is_dealt_with =
    new_events(was, asked).any(it => it.step is :answered(_) | :nothing_found(_) | :withdrawn)
  has_new_message(was, asked) or (was_flagged and not is_dealt_with)
}

// A reply's dialog shows the messages from that position on, so it mustn't pass over one.
pub fn flags_first_unread(before: State, after: State) -> Bool {
  after.unread.all_changes(before.unread, (id, old_flag, new_flag) => {
    flag = new_flag else return true
    was = before.inquiries.get(id) else return false
    old_flag is none and flag.position == opened(was).history.size
  })
}

// ## The catalog

pub fn may_change_catalog(before: State, after: State, tx: Tx) -> Bool {
  is_by_volunteer(tx) or after.sources.all_changes(before.sources, (_, _, _) => false)
}

pub fn keeps_searched_sources(before: State, after: State) -> Bool {
  after.searches.all_changes(
    before.searches,
    (key, _, made) => made is none or after.sources.has(key.1),
  )
    and after.sources.all_changes(before.sources, (id, _, held) => {
      held is not none or after.searches.count_by(it => it.source, id) == 0
    })
}

// ## Searches

pub fn may_log_searches(before: State, after: State, tx: Tx) -> Bool {
  after.searches.all_new_values(
    before.searches,
    made => made.volunteer_id,
    id => is_by_volunteer(tx) and id == tx.user_id,
  )
}

pub fn may_change_searches(before: State, after: State, tx: Tx) -> Bool {
  after.searches.all_changes(before.searches, (key, _, _) => may_change_search(before, key, tx))
    and after.notes.all_changes(before.notes, (key, _, _) => may_change_search(before, key, tx))
}

fn may_change_search(db: State, key: SearchKey, tx: Tx) -> Bool {
  is_anothers = db.searches.get(key) is some(made) and made.volunteer_id != tx.user_id
  if is_anothers { tx.role >= Role.admin.rank() } else { is_by_volunteer(tx) }
}

pub fn holds_notes_back(before: State, after: State) -> Bool {
  after.notes.all_new_values(before.notes, row => row.owner, owner => owner == notes_owner)
}

// A volunteer couldn't open an inquiry if one of its searches had no notes.
pub fn keeps_notes_with_searches(before: State, after: State) -> Bool {
  after.searches.all_changes(before.searches, (key, _, _) => is_paired(after, key))
    and after.notes.all_changes(before.notes, (key, _, _) => is_paired(after, key))
}

fn is_paired(db: State, key: SearchKey) -> Bool { db.searches.has(key) == db.notes.has(key) }

// ## The subject index

pub fn may_change_index(before: State, after: State, tx: Tx) -> Bool {
  is_by_volunteer(tx) or has_same_index(before, after)
}

fn has_same_index(before: State, after: State) -> Bool {
  after.index.all_changes(before.index, (_, _, _) => false)
}

pub fn shares_no_names(before: State, after: State) -> Bool {
  after.index.all_changes(before.index, (id, _, new_row) => {
    entry = new_row else return true
    has_own_names(after.index, id, entry)
  })
}

fn has_own_names(index: SubjectIndex, id: Str, entry: IndexEntry) -> Bool {
  claim result == every match_key: Text {
    if entry.has_name(match_key) { is_free(index, id, match_key) }
  }

  entry.names().all(name => entries_named(index, name.match_key).all(other => other == id))
}

// All that a change to the index may do besides is to bring an inquiry back or put one back.
pub fn rewords_nothing(before: State, after: State) -> Bool {
  has_same_index(before, after)
    or (after.sources.all_changes(before.sources, (_, _, _) => false)
      and all_edits(before, after, (_, was, asked) => {
        is_filed_alike(was, asked) and was.status is :waiting | :returned
      }))
}

// ## The upgrade

pub fn stays_upgraded(before: State, after: State) -> Bool {
  after.is_respelled or not before.is_respelled
}

// ## The rules that aren't proved

pub fn may_set_names(before: State, after: State, tx: Tx) -> Bool {
  is_by_volunteer(tx) or after.names.all_changes(before.names, (id, _, _) => id == tx.user_id)
}

pub fn may_take_invitations(before: State, after: State, tx: Tx) -> Bool {
  after.invited_by.all_changes(before.invited_by, (_, _, sender) => {
    is_by_volunteer(tx) and (sender is none or sender == tx.user_id)
  })
}

// Anyone can join, and an inquiry is kept for good, even once it's withdrawn.
pub fn limits_new_inquiries(before: State, after: State, tx: Tx) -> Bool {
  is_by_volunteer(tx) or after.inquiries.all_changes(before.inquiries, (_, old_row, _) => {
    old_row is not none or count_asked_since(after, tx.user_id, tx.now - 24h) <= 50
  })
}

fn count_asked_since(db: State, asker_id: Str, since: Moment) -> Int {
  var count = 0
  for row in db.inquiries.all_with_key(it => it.asker, asker_id) {
    if opened(row.value()).asked_at > since { count += 1 }
  }

  count
}

// ## The invariants

// The rules about leads compare keys, and people see names.
pub fn has_true_keys(before: State, after: State) -> Bool {
  after.inquiries.all_new_values(
    before.inquiries,
    row => copy opened(row).subject,
    subject => subject.has_true_key(),
  )
    and after.sources.all_new_values(
      before.sources,
      held => held.subjects,
      subjects => subjects.all(it => it.has_true_key()),
    )
    and after.index.all_new_values(
      before.index,
      entry => entry.names(),
      names => names.all(it => it.has_true_key()),
    )
}

// A change to one entry can affect those below it, so this tests them all.
pub fn has_three_levels(before: State, after: State) -> Bool {
  has_same_index(before, after) or after.index.all().keys().all(id => reaches_top(after.index, id))
}

// Whether this entry, or one of the two above it, is part of no other.
fn reaches_top(index: SubjectIndex, id: Str) -> Bool {
  first = index.get(id) else return false
  second = index.get(first.part_of else return true) else return false
  third = index.get(second.part_of else return true) else return false
  third.part_of is none
}
