// The volunteers' work on the subject index.
import calls { Edit, Seen }
import extra/text_order
import server/backend { Staff, Tx }
import ./access
import ./index_change { IndexChange }
import ./mention { Mention }
import ./state { State }
import ./subject_index { IndexEntry, OtherNames, max_other_names }
import ./subjects { Subject, SubjectName, distinct }

// What a volunteer types about an entry. `part_of` is another entry's id.
pub data EntryDetails {
  heading: SubjectName,
  other_names: List<SubjectName> = [],
  part_of: Text? = none,
}

pub data ListedEntry { key id: Text, details: EntryDetails }

fn EntryDetails.new(saved: IndexEntry) -> EntryDetails {
  EntryDetails {
    heading: saved.heading.name,
    other_names: saved.other_names.map(it => it.name),
    part_of: saved.part_of,
  }
}

fn EntryDetails.to_entry(self) -> IndexEntry {
  claim if succeeds {
    result.heading.has_true_key() and result.other_names.all(it => it.has_true_key())
  }

  heading = Subject(@heading)
  others = distinct(@other_names.map(name => Subject(name)))
    .filter(it => it.match_key != heading.match_key)
  other_names =
    OtherNames.of(others) else fail calls.invalid("Give at most {max_other_names} other names.")
  IndexEntry { heading, other_names, part_of: @part_of }
}

// In the order of their headings.
export query list(_staff: Staff, db: State) -> List<ListedEntry> {
  var entries =
    db.index.all().to_list().map(((id, saved)) => ListedEntry { id, details: EntryDetails(saved) })
  text_order.sort_by(edit entries, it => it.details.heading)
  entries
}

export query one(staff: Staff, db: State, id: Text) -> ListedEntry {
  ListedEntry { id, details: EntryDetails(access.index_entry(db, staff, id)) }
}

pub type Preview = refused(reason: Text) | returning(List<Mention>)

// The inquiries that saving an entry would bring back. `id` is none for a new one.
export query would_return(staff: Staff, db: State, id: Text?, details: EntryDetails) -> Preview {
  difference = (IndexChange { id: id else "", becomes: details.to_entry() }.difference(
    db
  )) catch refusal {
    return :refused(refusal.message)
  }

  :returning(access.pick_from_files(db, staff, file => {
    if difference.brings_back(db, file) is none { none } else { some(Mention(db, file)) }
  }))
}

export mutation add(staff: Staff, edit db: State, edit tx: Tx, details: EntryDetails) -> Text {
  id = tx.new_id()
  IndexChange { id, becomes: details.to_entry() }.save(edit db, staff, tx.now)
  id
}

export mutation correct(
  staff: Staff,
  edit db: State,
  edit tx: Tx,
  id: Text,
  change: Edit<EntryDetails>,
) -> EntryDetails {
  corrected = change.over(EntryDetails(access.index_entry(db, staff, id))).to_entry()
  IndexChange { id, becomes: corrected }.save(edit db, staff, tx.now)
  EntryDetails(corrected)
}

export mutation remove(staff: Staff, edit db: State, edit tx: Tx, seen: Seen<ListedEntry>) {
  id = seen.value.id
  seen.check_unchanged(one(staff, db, id))
  IndexChange { id, becomes: none }.save(edit db, staff, tx.now)
}
