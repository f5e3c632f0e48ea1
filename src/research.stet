// One inquiry, as a volunteer works on it.
import server/backend { Staff }
import ../share/years { Years }
import ./access
import ./account
import ./asking { Letter }
import ./inquiry { Status }
import ./leads
import ./searching { Findings }
import ./source { Source, SourceKind }
import ./state { State }

pub data SourceLine { key id: Text, title: Text, kind: SourceKind, years: Years, shelf: Text }

pub fn SourceLine.new(id: Str, held: Source) -> SourceLine {
  SourceLine { id, title: held.title, kind: held.kind, years: held.years, shelf: held.shelf }
}

pub data LoggedSearch { source: SourceLine, volunteer: Text, searched_at: Moment, notes: Findings }

pub data Dossier {
  letter: Letter,
  asker: Text,
  asked_at: Moment,
  status: Status,
  leads: List<SourceLine>,
  searches: List<LoggedSearch>,
}

export query dossier(staff: Staff, db: State, id: Text) -> Dossier {
  file = access.file(db, staff, id)
  Dossier {
    letter: Letter(file.inquiry),
    asker: account.name_of(db, file.asker_id),
    asked_at: file.inquiry.asked_at,
    status: file.inquiry.status,
    leads: leads.for_inquiry(db, id, file.inquiry)
      .map(lead => SourceLine(lead.source_id, lead.source)),
    searches: logged_searches(db, staff, id),
  }
}

fn logged_searches(db: State, staff: Staff, id: Str) -> List<LoggedSearch> {
  logged = db.searches.all().under(id).to_list().map((((_, source_id), made)) => LoggedSearch {
    source: SourceLine(source_id, access.source(db, staff, source_id)),
    volunteer: account.name_of(db, made.volunteer_id),
    searched_at: made.searched_at,
    notes: Findings(access.notes(db, staff, id, source_id)),
  })

  logged.sorted_by(it => it.searched_at)
}
