// One inquiry, as a volunteer works on it.
import server/backend { Staff }
import ../share/years { Years }
import ./access
import ./account
import ./asking { Letter }
import ./inquiry { Event, Status }
import ./leads
import ./searching { Findings }
import ./source { Source, SourceKind }
import ./state { State }

pub data SourceLine { key id: Text, title: Text, kind: SourceKind, years: Years, shelf: Text }

pub fn SourceLine.new(id: Str, held: Source) -> SourceLine {
  SourceLine { id, title: held.title, kind: held.kind, years: held.years, shelf: held.shelf }
}

pub data LoggedSearch {
  source: SourceLine,
  volunteer: Text,
  searched_at: Moment,
  notes: Findings,
  may_change: Bool,
}

// All that a volunteer's reply depends on. If any of it changes while they write, they're told.
pub data Standing {
  key id: Text,
  subject: Text,
  years: Years,
  event_count: Int,
  lead_ids: List<Text>,
  find_count: Int,
}

pub data Dossier {
  letter: Letter,
  asker: Text,
  asked_at: Moment,
  status: Status,
  history: List<Event>,
  standing: Standing,
  leads: List<SourceLine>,
  searches: List<LoggedSearch>,
}

export query dossier(staff: Staff, db: State, id: Text) -> Dossier {
  file = access.file(db, staff, id)
  Dossier {
    letter: Letter(file.inquiry),
    asker: account.name_of(db, file.asker_id),
    asked_at: file.inquiry.asked_at,
    status: file.inquiry.status,
    history: file.inquiry.history,
    standing: standing(db, staff, file),
    leads: leads.for_inquiry(db, id, file.inquiry)
      .map(lead => SourceLine(lead.source_id, lead.source)),
    searches: logged_searches(db, staff, id),
  }
}

pub fn standing(db: State, staff: Staff, file: access.InquiryFile) -> Standing {
  Standing {
    id: file.id,
    subject: file.inquiry.subject.name,
    years: file.inquiry.years,
    event_count: file.inquiry.history.size,
    lead_ids: leads.for_inquiry(db, file.id, file.inquiry).map(lead => lead.source_id),
    find_count: count_finds(db, staff, file.id),
  }
}

pub fn count_finds(db: State, staff: Staff, id: Str) -> Int {
  db.notes.all().under(id).values().count(row => access.as_volunteer(staff, row).outcome is :found)
}

fn logged_searches(db: State, staff: Staff, id: Str) -> List<LoggedSearch> {
  logged = db.searches.all().under(id).to_list().map((((_, source_id), made)) => LoggedSearch {
    source: SourceLine(source_id, access.source(db, staff, source_id)),
    volunteer: account.name_of(db, made.volunteer_id),
    searched_at: made.searched_at,
    notes: Findings(access.notes(db, staff, id, source_id)),
    may_change: access.may_change_search(staff.id, staff.role, made),
  })

  logged.sorted_by(it => it.searched_at)
}
