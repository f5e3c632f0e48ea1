// The subject index, as it's saved: a subject's other names, and what it's part of.
import server/store
import ./subjects { Subject }

pub const max_other_names = 20

pub type OtherNames = List<Subject> where it.size <= max_other_names

// `part_of` is another entry's id.
pub data IndexEntry { heading: Subject, other_names: OtherNames = [], part_of: Text? = none }

// The heading comes first.
pub fn IndexEntry.names(self) -> List<Subject> { [@heading] + @other_names }

pub fn IndexEntry.has_name(self, match_key: Str) -> Bool {
  @heading.match_key == match_key or @other_names.any(it => it.match_key == match_key)
}

pub type SubjectIndex = store.Table<Text, IndexEntry, store.InMemory, EntryIndexes>

pub data EntryIndexes { name: store.Index<Text> }

pub EntryIndexes is store.Indexes<Text, IndexEntry> {
  fn add_keys(edit self, _id: Text, entry: IndexEntry) {
    claim every wanted: Text {
      @name.has(wanted) == ((old @name).has(wanted) or entry.has_name(wanted))
    }

    @name.add(entry.heading.match_key)
    for other in entry.other_names { @name.add(other.match_key) }
  }
}

// Returns the ids of the entries that have this name. `State.rules` allows at most one.
pub fn entries_named(index: SubjectIndex, match_key: Str) -> List<Text> {
  claim every id in result { index.row(id) is some(entry) and entry.has_name(match_key) }
  claim every id: Text {
    if index.row(id) is some(entry) and entry.has_name(match_key) { result.has(id) }
  }

  claim every id in result { result[0] <= id }

  index.all_with_key(it => it.name, match_key).keys()
}

// Whether no entry but the one with this id has the name.
pub spec fn is_free(index: SubjectIndex, id: Text, match_key: Text) -> Bool {
  every other: Text {
    if is_named(index, other, match_key) { other == id }
  }
}

// Returns a line for each name that belongs to two entries. Only a volunteer can say which should
// keep it.
pub fn shared_names(index: SubjectIndex) -> List<Text> {
  var lines = List<Text>()
  for (id, entry) in index.all().to_list() {
    for subject in entry.names() {
      for other_id in entries_named(index, subject.match_key).filter(it => it < id) {
        other = index.get(other_id) else never
        lines.push(
          "“{subject.name}” is a name of both “{other.heading.name}” (/subjects/{other_id}) and “{entry.heading.name}” (/subjects/{id})"
        )
      }
    }
  }

  lines
}

// Returns the id of the entry that this one is part of.
pub fn above(index: SubjectIndex, id: Str) -> Text? { index.get(id)?.part_of }

// ## What a name stands for

// All of an entry's names are one topic. A name that's in no entry is a topic by itself.
pub type Topic = indexed(id: Text) | loose(match_key: Text)

// Claims call the spec functions, since a lookup in the store isn't known never to panic.
pub spec fn topic_of(index: SubjectIndex, match_key: Text) -> Topic {
  opaque

  claim match result {
    :indexed(id) => is_named(index, id, match_key) and every other: Text {
      if is_named(index, other, match_key) { id <= other }
    }
    :loose(key) => key == match_key and every id: Text { not is_named(index, id, match_key) }
  }

  (id, _) = index.entries().first_where(((_, entry)) => entry.has_name(match_key))
    else return :loose(match_key)
  :indexed(id)
}

pub fn topic(index: SubjectIndex, match_key: Str) -> Topic {
  claim result == topic_of(index, match_key)

  if entries_named(index, match_key).first() is some(id) { :indexed(id) } else { :loose(match_key) }
}

spec fn is_named(index: SubjectIndex, id: Text?, match_key: Text) -> Bool {
  id is some(given) and index.row(given) is some(entry) and entry.has_name(match_key)
}

spec fn whole_of(index: SubjectIndex, id: Text?) -> Text? { index.row(try id)?.part_of }

// Whether a source on the `wide` topic covers the `narrow` one.
pub spec fn is_over(index: SubjectIndex, wide: Topic, narrow: Topic) -> Bool {
  wide == narrow
    or (wide is :indexed(whole)
      and narrow is :indexed(part)
      and (whole_of(index, part) == whole or whole_of(index, whole_of(index, part)) == whole))
}

// The topics that cover this subject, with the nearest first: its own, and then those above it.
pub fn lineage(index: SubjectIndex, subject: Subject) -> List<Topic> {
  claim result.first() == topic_of(index, subject.match_key)
  claim every wide: Topic {
    result.has(wide) == is_over(index, wide, topic_of(index, subject.match_key))
  }

  own = topic(index, subject.match_key)
  :indexed(id) = own else return [own]
  second = above(index, id) else return [own]
  third = above(index, second) else return [own, :indexed(second)]
  [own, :indexed(second), :indexed(third)]
}

// Returns the keys of the topic's names.
pub fn keys_of(index: SubjectIndex, wanted: Topic) -> List<Text> {
  claim every match_key: Text {
    if topic_of(index, match_key) == wanted { result.has(match_key) }
  }

  match wanted {
    :loose(match_key) => [match_key]
    :indexed(id) => (index.get(id) else return []).names().map(it => it.match_key)
  }
}

// Whether a source on these subjects covers the one that's asked about.
pub spec fn is_covered(index: SubjectIndex, subjects: [Subject], asked: Subject) -> Bool {
  opaque
  any subject in subjects {
    is_over(index, topic_of(index, subject.match_key), topic_of(index, asked.match_key))
  }
}

pub fn covers(index: SubjectIndex, subjects: [Subject], asked: Subject) -> Bool {
  claim result == is_covered(index, subjects, asked)

  topics = lineage(index, asked)

  // This saves looking up each of the subjects.
  if topics[0] is :loose(_) { return subjects.any(it => it.match_key == asked.match_key) }
  subjects.any(it => topics.has(topic(index, it.match_key)))
}

// What `covers` means, in terms of the entries themselves. `State.rules` and `main` give it the
// `require`.
pub proof fn covers_by_entries(index: SubjectIndex, held: Subject, asked: Subject) {
  require every id: Text, other: Text, match_key: Text {
    if is_named(index, id, match_key) and is_named(index, other, match_key) { id == other }
  }

  spec is_at_or_above = any id: Text {
    is_named(index, id, asked.match_key)
      and (is_named(index, id, held.match_key)
        or is_named(index, whole_of(index, id), held.match_key)
        or is_named(index, whole_of(index, whole_of(index, id)), held.match_key))
  }

  claim is_over(index, topic_of(index, held.match_key), topic_of(index, asked.match_key))
    == (held.match_key == asked.match_key or is_at_or_above)
}

// Returns the subject that's nearest to the one that's asked about, and how many levels up it is.
pub fn nearest(index: SubjectIndex, subjects: [Subject], asked: Subject) -> (Subject, Int)? {
  if subjects.first_where(it => it.match_key == asked.match_key) is some(same) { return (same, 0) }
  for levels_up, wanted in lineage(index, asked) {
    found = subjects.first_where(it => topic(index, it.match_key) == wanted) else continue
    return (found, levels_up)
  }

  none
}
