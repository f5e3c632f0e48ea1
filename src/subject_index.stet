// The subject index, as it's saved: a subject's other names, and what it's part of.
import server/store
import ./subjects { Subject }

pub const max_other_names = 20

pub type OtherNames = List<Subject> where it.size <= max_other_names

// `part_of` is another entry's id.
pub data IndexEntry { heading: Subject, other_names: OtherNames = [], part_of: Text? = none }

// The heading comes first.
pub fn IndexEntry.names(self) -> List<Subject> { [@heading] + @other_names }

pub fn IndexEntry.has_name(self, match_key: Str) -> Bool {
  @heading.match_key == match_key or @other_names.any(it => it.match_key == match_key)
}

pub type SubjectIndex = store.Table<Text, IndexEntry, store.InMemory, EntryIndexes>

pub data EntryIndexes { name: store.Index<Text> }

pub EntryIndexes is store.Indexes<Text, IndexEntry> {
  fn add_keys(edit self, _id: Text, entry: IndexEntry) {
    claim every wanted: Text {
      @name.has(wanted) == ((old @name).has(wanted) or entry.has_name(wanted))
    }

    @name.add(entry.heading.match_key)
    for other in entry.other_names { @name.add(other.match_key) }
  }
}

// Returns the ids of the entries that have this name. `State.invariants` allows at most one.
pub fn entries_named(index: SubjectIndex, match_key: Str) -> List<Text> {
  claim every id in result { index.row(id) is some(entry) and entry.has_name(match_key) }
  claim every id: Text {
    if index.row(id) is some(entry) and entry.has_name(match_key) { result.has(id) }
  }

  index.all_with_key(it => it.name, match_key).keys()
}

// Returns the id of the entry that this one is part of.
pub fn above(index: SubjectIndex, id: Str) -> Text? { index.get(id)?.part_of }

// ## What a name stands for

// All of an entry's names are one topic. A name that's in no entry is a topic by itself.
pub type Topic = indexed(id: Text) | loose(match_key: Text)

pub fn topic(index: SubjectIndex, match_key: Str) -> Topic {
  if entries_named(index, match_key).first() is some(id) { :indexed(id) } else { :loose(match_key) }
}

// The topics that cover this subject, with the nearest first: its own, and then those above it.
pub fn lineage(index: SubjectIndex, subject: Subject) -> List<Topic> {
  own = topic(index, subject.match_key)
  :indexed(id) = own else return [own]
  second = above(index, id) else return [own]
  third = above(index, second) else return [own, :indexed(second)]
  [own, :indexed(second), :indexed(third)]
}

// Returns the keys of the topic's names.
pub fn keys_of(index: SubjectIndex, wanted: Topic) -> List<Text> {
  match wanted {
    :loose(match_key) => [match_key]
    :indexed(id) => (index.get(id) else return []).names().map(it => it.match_key)
  }
}

// Whether a source on these subjects covers the one that's asked about.
pub fn covers(index: SubjectIndex, subjects: [Subject], asked: Subject) -> Bool {
  topics = lineage(index, asked)

  // This saves looking up each of the subjects.
  if topics[0] is :loose(_) { return subjects.any(it => it.match_key == asked.match_key) }
  subjects.any(it => topics.has(topic(index, it.match_key)))
}

// Returns the subject that's nearest to the one that's asked about, and how many levels up it is.
pub fn nearest(index: SubjectIndex, subjects: [Subject], asked: Subject) -> (Subject, Int)? {
  if subjects.first_where(it => it.match_key == asked.match_key) is some(same) { return (same, 0) }
  for levels_up, wanted in lineage(index, asked) {
    found = subjects.first_where(it => topic(index, it.match_key) == wanted) else continue
    return (found, levels_up)
  }

  none
}
