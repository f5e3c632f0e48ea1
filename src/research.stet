// One inquiry, as a volunteer works on it.
import server/backend { Staff }
import ../share/inquiry_status { Status }
import ../share/spelling { match_key }
import ../share/years { Years }
import ./access
import ./account
import ./asking { Letter }
import ./inquiry { Event, Inquiry }
import ./leads { is_lead }
import ./search { Search }
import ./searching { Findings }
import ./source { Source, SourceKind }
import ./state { State }
import ./subject_index { SubjectIndex, topic }

pub data SourceLine {
  key id: Text,
  title: Text,
  kind: SourceKind,
  years: Years,
  shelf: Text,
  matched_subject: Text? = none,  // For a lead that matches only through the index.
}

pub fn SourceLine.new(id: Str, held: Source) -> SourceLine {
  SourceLine { id, title: held.title, kind: held.kind, years: held.years, shelf: held.shelf }
}

pub data EarlierFiling { subject: Text, years: Years }

// Returns how the inquiry was filed when the search was logged, or none if it's filed so now.
pub fn earlier_filing(index: SubjectIndex, asked: Inquiry, made: Search) -> EarlierFiling? {
  for position, event in asked.history {
    if event.step is :refiled(subject, years) and made.is_before(position, event.at) {
      is_same = years == asked.years
        and topic(index, match_key(subject)) == topic(index, match_key(asked.subject.name))
      return if is_same { none } else { EarlierFiling { subject, years } }
    }
  }

  none
}

pub data LoggedSearch {
  source: SourceLine,
  volunteer: Text,
  searched_at: Moment,
  made_for: EarlierFiling?,
  notes: Findings,
  may_change: Bool,
}

pub data Find { source_id: Text, notes: Text }

// All that a volunteer's reply depends on. If any of it changes while they write, they're told.
pub data Standing {
  key id: Text,
  subject: Text,
  years: Years,
  event_count: Int,
  lead_ids: List<Text>,
  finds: List<Find>,
}

// All that marking an inquiry as read depends on.
pub data Reading { key id: Text, message_count: Int }

pub fn Reading.new(file: access.InquiryFile) -> Reading {
  Reading { id: file.id, message_count: file.inquiry.message_count() }
}

pub data Dossier {
  letter: Letter,
  asker: Text,
  asked_at: Moment,
  status: Status,
  history: List<Event>,
  standing: Standing,
  unread: Reading?,   // If it's flagged for a message.
  unread_from: Size,  // Each message in `history` from this position on is unread.
  is_owed_a_reply: Bool,
  leads: List<SourceLine>,
  searches: List<LoggedSearch>,
}

export query dossier(staff: Staff, db: State, id: Text) -> Dossier {
  // `State.rules` keeps a search from losing its source or its notes.
  spec has_whole_log = every source_id: Text {
    if db.searches.row((id, source_id)) is not none {
      db.sources.row(source_id) is not none and db.notes.row((id, source_id)) is not none
    }
  }

  claim if has_whole_log { succeeds == (db.inquiries.row(id) is not none) }
  claim if succeeds {
    db.inquiries.row(id) is some(stored)
      and lists_leads(db, id, access.as_volunteer(staff, stored), result.leads)
  }

  // So a reply is checked against the very leads that its writer was shown.
  claim if succeeds {
    result.standing.lead_ids == result.leads.map(line => line.id)
  }

  // `State.rules` keeps a flag at its first unread message, so the page is sent them all.
  claim if succeeds {
    db.inquiries.row(id) is some(stored)
      and identical(result.history, access.as_volunteer(staff, stored).history)
      and result.standing.event_count == result.history.size
      and match db.unread.row(id) {
        some(flag) => flag.position is none or flag.position == result.unread_from
        none => result.unread_from == result.history.size
      }
  }

  file = access.file(db, staff, id)
  Dossier {
    letter: Letter(file.inquiry),
    asker: account.name_of(db, file.asker_id),
    asked_at: file.inquiry.asked_at,
    status: file.inquiry.status,
    history: file.inquiry.history,
    standing: standing(db, staff, file),
    unread: if db.unread.has(id) { Reading(file) } else { none },
    unread_from: db.unread.get(id)?.unread_from(file.inquiry.history)
      else file.inquiry.history.size,
    is_owed_a_reply: file.inquiry.is_owed_a_reply(),
    leads: leads.for_inquiry(db, id, file.inquiry).map(lead => SourceLine {
      ..SourceLine(lead.source_id, lead.source),
      matched_subject: leads.matched_subject(db.index, lead.source, file.inquiry),
    }),
    searches: logged_searches(db, staff, id, file.inquiry),
  }
}

// The lines are the inquiry's leads, once each, with the most shared years first.
spec fn lists_leads(db: State, id: Text, asked: Inquiry, lines: [SourceLine]) -> Bool {
  is_true = every line in lines {
    is_lead(db, id, asked, line.id)
      and db.sources.row(line.id) is some(held)
      and (line.title, line.kind, line.years, line.shelf)
        == (held.title, held.kind, held.years, held.shelf)
  }

  is_complete = every source_id: Text {
    if is_lead(db, id, asked, source_id) {
      any line in lines { line.id == source_id }
    }
  }

  is_in_order = every i in 1..lines.size {
    lines[i - 1].years.count_shared(asked.years) >= lines[i].years.count_shared(asked.years)
  }

  is_true and is_complete and is_in_order and lines.all_distinct(line => line.id)
}

pub fn standing(db: State, staff: Staff, file: access.InquiryFile) -> Standing {
  Standing {
    id: file.id,
    subject: file.inquiry.subject.name,
    years: file.inquiry.years,
    event_count: file.inquiry.history.size,
    lead_ids: leads.for_inquiry(db, file.id, file.inquiry).map(lead => lead.source_id),
    finds: finds(db, staff, file.id),
  }
}

pub fn finds(db: State, staff: Staff, id: Str) -> List<Find> {
  db.notes.all().under(id).to_list().filter_map((((_, source_id), row)) => {
    notes = access.as_volunteer(staff, row)
    if notes.outcome is :found { some(Find { source_id, notes: notes.text }) } else { none }
  })
}

fn logged_searches(db: State, staff: Staff, id: Str, asked: Inquiry) -> List<LoggedSearch> {
  logged = db.searches.all().under(id).to_list().map((((_, source_id), made)) => LoggedSearch {
    source: SourceLine(source_id, access.source(db, staff, source_id)),
    volunteer: account.name_of(db, made.volunteer_id),
    searched_at: made.searched_at,
    made_for: earlier_filing(db.index, asked, made),
    notes: Findings(access.notes(db, staff, id, source_id)),
    may_change: access.may_change_search(staff.id, staff.role, made),
  })

  logged.sorted_by(it => it.searched_at)
}
