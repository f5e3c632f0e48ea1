// The volunteers' catalog of sources.
import server/backend { Staff, Tx, User }
import ../share/years { Years }
import ./calendar
import ./source { Remark, Source, SourceKind, Title }
import ./state { State }
import ./subjects { Subject, SubjectName, distinct }

pub type SubjectNames = List<SubjectName> where 1 <= it.size <= 50, "Give from 1 to 50 subjects."

// What a volunteer types about a source.
pub data Details {
  title: Title,
  kind: SourceKind = :ledger,
  subjects: SubjectNames,
  years: Years,
  shelf: Remark = "",
  donor: Remark = "",
}

pub data Entry { key id: Text, details: Details, added_at: Moment }

fn Details.new(saved: Source) -> Details {
  Source { title, kind, years, shelf, donor, .. } = saved
  Details { title, kind, subjects: saved.subjects.map(it => it.name), years, shelf, donor }
}

fn Details.to_source(self, added_at: Moment) -> Source {
  Details { title, kind, years, shelf, donor, .. } = self
  Source {
    title,
    kind,
    subjects: distinct(@subjects.map(name => Subject(name))),
    years,
    shelf,
    donor,
    added_at,
  }
}

// The newest comes first.
export query list(_staff: Staff, db: State) -> List<Entry> {
  db.sources.all()
    .reversed()
    .to_list()
    .map(((id, saved)) => Entry { id, details: Details(saved), added_at: saved.added_at })
}

// What to offer someone who is typing a subject.
export query known_subjects(_user: User, db: State) -> List<Text> {
  known = db.sources.all().values().flat_map(it => it.subjects)
  distinct(known).sorted_by(it => it.match_key[..]).map(it => Text(it.name))
}

export mutation add(_staff: Staff, edit db: State, edit tx: Tx, details: Details) -> Text {
  calendar.check_not_in_future(details.years, tx.now)
  id = tx.new_id()
  db.sources.insert(id, details.to_source(tx.now))
  id
}
