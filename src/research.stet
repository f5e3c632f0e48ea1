// One inquiry, as a volunteer works on it.
import server/backend { Staff }
import ../share/years { Years }
import ./access
import ./account
import ./asking { Letter }
import ./inquiry { Status }
import ./leads
import ./source { Source, SourceKind }
import ./state { State }

pub data SourceLine { key id: Text, title: Text, kind: SourceKind, years: Years, shelf: Text }

pub fn SourceLine.new(id: Str, held: Source) -> SourceLine {
  SourceLine { id, title: held.title, kind: held.kind, years: held.years, shelf: held.shelf }
}

pub data Dossier {
  letter: Letter,
  asker: Text,
  asked_at: Moment,
  status: Status,
  leads: List<SourceLine>,
}

export query dossier(staff: Staff, db: State, id: Text) -> Dossier {
  file = access.file(db, staff, id)
  Dossier {
    letter: Letter(file.inquiry),
    asker: account.name_of(db, file.asker_id),
    asked_at: file.inquiry.asked_at,
    status: file.inquiry.status,
    leads: leads.for_inquiry(db, file.inquiry).map(lead => SourceLine(lead.source_id, lead.source)),
  }
}
