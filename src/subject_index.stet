// The subject index, as it's saved: a subject's other names, and what it's part of.
import server/store
import ./subjects { Subject }

pub const max_other_names = 20

pub type OtherNames = List<Subject> where it.size <= max_other_names

// `part_of` is another entry's id.
pub data IndexEntry { heading: Subject, other_names: OtherNames = [], part_of: Text? = none }

// The heading comes first.
pub fn IndexEntry.names(self) -> List<Subject> { [@heading] + @other_names }

pub fn IndexEntry.has_name(self, match_key: Str) -> Bool {
  @heading.match_key == match_key or @other_names.any(it => it.match_key == match_key)
}

pub type SubjectIndex = store.Table<Text, IndexEntry, store.InMemory, EntryIndexes>

pub data EntryIndexes { name: store.Index<Text> }

pub EntryIndexes is store.Indexes<Text, IndexEntry> {
  fn add_keys(edit self, _id: Text, entry: IndexEntry) {
    claim every wanted: Text {
      @name.has(wanted) == ((old @name).has(wanted) or entry.has_name(wanted))
    }

    @name.add(entry.heading.match_key)
    for other in entry.other_names { @name.add(other.match_key) }
  }
}

// Returns the ids of the entries that have this name. `State.invariants` allows at most one.
pub fn entries_named(index: SubjectIndex, match_key: Str) -> List<Text> {
  claim every id in result { index.row(id) is some(entry) and entry.has_name(match_key) }
  claim every id: Text {
    if index.row(id) is some(entry) and entry.has_name(match_key) { result.has(id) }
  }

  index.all_with_key(it => it.name, match_key).keys()
}

// Returns the id of the entry that this one is part of.
pub fn above(index: SubjectIndex, id: Str) -> Text? { index.get(id)?.part_of }
