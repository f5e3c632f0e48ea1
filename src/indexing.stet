// The volunteers' work on the subject index.
import calls { Edit, Seen }
import extra/text_order
import server/backend { Staff, Tx }
import ./access
import ./index_change { IndexChange }
import ./state { State }
import ./subject_index { IndexEntry, OtherNames, max_other_names }
import ./subjects { Subject, SubjectName, distinct }

// What a volunteer types about an entry. `part_of` is another entry's id.
pub data EntryDetails {
  heading: SubjectName,
  other_names: List<SubjectName> = [],
  part_of: Text? = none,
}

pub data ListedEntry { key id: Text, details: EntryDetails }

fn EntryDetails.new(saved: IndexEntry) -> EntryDetails {
  EntryDetails {
    heading: saved.heading.name,
    other_names: saved.other_names.map(it => it.name),
    part_of: saved.part_of,
  }
}

fn EntryDetails.to_entry(self) -> IndexEntry {
  claim if succeeds {
    result.heading.has_true_key() and result.other_names.all(it => it.has_true_key())
  }

  heading = Subject(@heading)
  others = distinct(@other_names.map(name => Subject(name)))
    .filter(it => it.match_key != heading.match_key)
  other_names = OtherNames.of(others)
    else fail calls.invalid("Give at most {max_other_names} other names.", field: "other_names")
  IndexEntry { heading, other_names, part_of: @part_of }
}

// In the order of their headings.
export query list(_staff: Staff, db: State) -> List<ListedEntry> {
  var entries =
    db.index.all().to_list().map(((id, saved)) => ListedEntry { id, details: EntryDetails(saved) })
  text_order.sort_by(edit entries, it => it.details.heading)
  entries
}

fn save(edit db: State, change: IndexChange) {
  _ = change.tried_on(db.index)
  change.apply(edit db.index)
}

export mutation add(_staff: Staff, edit db: State, edit tx: Tx, details: EntryDetails) -> Text {
  id = tx.new_id()
  save(edit db, IndexChange { id, becomes: details.to_entry() })
  id
}

export mutation correct(
  staff: Staff,
  edit db: State,
  id: Text,
  change: Edit<EntryDetails>,
) -> EntryDetails {
  corrected = change.over(EntryDetails(access.index_entry(db, staff, id))).to_entry()
  save(edit db, IndexChange { id, becomes: corrected })
  EntryDetails(corrected)
}

export mutation remove(staff: Staff, edit db: State, seen: Seen<ListedEntry>) {
  id = seen.value.id
  seen.check_unchanged(ListedEntry { id, details: EntryDetails(access.index_entry(db, staff, id)) })
  save(edit db, IndexChange { id, becomes: none })
}
