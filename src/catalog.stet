// The volunteers' catalog of sources.
import calls { Edit, Seen }
import server/backend { Now, Staff, Tx, User }
import ../share/years { Years }
import ./access
import ./calendar
import ./mention { Mention }
import ./source { Remark, Source, SourceKind, Title }
import ./source_change { SourceChange }
import ./state { State }
import ./subjects { Subject, SubjectName, distinct }

pub type SubjectNames = List<SubjectName> where 1 <= it.size <= 50, "Give from 1 to 50 subjects."

// What a volunteer types about a source.
pub data Details {
  title: Title,
  kind: SourceKind = :ledger,
  subjects: SubjectNames,
  years: Years,
  shelf: Remark = "",
  donor: Remark = "",
}

pub data ListedSource { key id: Text, details: Details, added_at: Moment }

pub fn ListedSource.new(id: Str, saved: Source) -> ListedSource {
  ListedSource { id, details: Details(saved), added_at: saved.added_at }
}

fn Details.new(saved: Source) -> Details {
  Source { title, kind, years, shelf, donor, .. } = saved
  Details { title, kind, subjects: saved.subjects.map(it => it.name), years, shelf, donor }
}

fn Details.to_source(self, added_at: Moment) -> Source {
  claim result.subjects.all(it => it.has_true_key())

  Details { title, kind, years, shelf, donor, .. } = self
  Source {
    title,
    kind,
    subjects: distinct(@subjects.map(name => Subject(name))),
    years,
    shelf,
    donor,
    added_at,
  }
}

// The newest comes first.
export query list(_staff: Staff, db: State) -> List<ListedSource> {
  db.sources.all().reversed().to_list().map(((id, saved)) => ListedSource(id, saved))
}

// What to offer someone who is typing a subject. Volunteers also get the index's names, and the
// subjects of unanswered inquiries, so that they catalog a new source in the words that were asked.
export query known_subjects(user: User, db: State) -> List<Text> {
  names_in_order(
    db.sources.all().values().flat_map(it => it.subjects)
      + access.indexed_subjects(db, user)
      + access.asked_subjects(db, user)
  )
}

fn names_in_order(known: [Subject]) -> List<Text> {
  distinct(known).sorted_by(it => it.match_key[..]).map(it => Text(it.name))
}

// The inquiries that saving a source would bring back. `id` is none for a new one.
export query would_return(
  staff: Staff,
  db: State,
  now: Now,
  id: Text?,
  subjects: SubjectNames,
  years: Years,
) -> List<Mention> {
  proposed = Details { title: "Untitled", subjects, years }.to_source(now)
  change = SourceChange { id: id else "", was: db.sources.get(id else ""), becomes: proposed }
  access.pick_from_files(db, staff, file => {
    if change.brings_back(db, file) { some(Mention(db, file)) } else { none }
  })
}

export mutation add(staff: Staff, edit db: State, edit tx: Tx, details: Details) -> Text {
  calendar.check_not_in_future(details.years, tx.now)
  id = tx.new_id()
  SourceChange { id, was: none, becomes: details.to_source(tx.now) }.save(edit db, staff, tx.now)
  id
}

export mutation correct(
  staff: Staff,
  edit db: State,
  edit tx: Tx,
  id: Text,
  change: Edit<Details>,
) -> Details {
  was = access.source(db, staff, id)
  corrected = change.over(Details(was)).to_source(was.added_at)
  calendar.check_not_in_future(corrected.years, tx.now)
  SourceChange { id, was, becomes: corrected }.save(edit db, staff, tx.now)
  Details(corrected)
}

export mutation remove(staff: Staff, edit db: State, edit tx: Tx, seen: Seen<ListedSource>) {
  id = seen.value.id
  was = access.source(db, staff, id)
  seen.check_unchanged(ListedSource(id, was))
  if db.searches.count_by(it => it.source, id) > 0 {
    fail calls.invalid("This source has been searched, so it has to stay in the catalog.")
  }

  SourceChange { id, was, becomes: none }.save(edit db, staff, tx.now)
}
