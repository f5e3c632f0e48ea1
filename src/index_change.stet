// What may be done to the subject index.
import calls
import ./subject_index { IndexEntry, SubjectIndex, above, entries_named }
import ./subjects { Subject }

// `becomes` is none for an entry that's being removed.
pub data IndexChange { id: Text, becomes: IndexEntry? }

// Returns the index as this change would leave it, or fails with the reason for refusing it.
pub fn IndexChange.tried_on(self, index: SubjectIndex) -> SubjectIndex {
  if @becomes is some(entry) {
    check_names_are_free(index, @id, entry)
    if entry.part_of is some(whole_id) { check_may_be_part_of(index, @id, whole_id) }
  } else if index.all().keys().any(other => above(index, other) == @id) {
    fail calls.invalid("Other entries are part of this one. Move or remove them first.")
  }

  var changed = copy index
  @apply(edit changed)

  // An entry that moves takes its parts with it, so it may be one of those that's too deep.
  for id in changed.all().keys() {
    if is_too_deep(changed, id) {
      fail calls.invalid(
        "That would make a fourth level. There can be three, such as a parish, a street and a house.",
        field: "part_of",
      )
    }
  }

  changed
}

pub fn IndexChange.apply(self, edit index: SubjectIndex) {
  if @becomes is some(entry) { index.put(@id, entry) } else { index.remove(@id) }
}

fn check_names_are_free(index: SubjectIndex, id: Str, entry: IndexEntry) {
  check_is_free(index, id, entry.heading, "heading")
  for other in entry.other_names { check_is_free(index, id, other, "other_names") }
}

fn check_is_free(index: SubjectIndex, id: Str, subject: Subject, field: Str) {
  holder_id = entries_named(index, subject.match_key).first_where(it => it != id) else return
  holder = index.get(holder_id) else never
  fail calls.invalid(
    "“{subject.name}” is already a name of the entry “{holder.heading.name}”.",
    field: field,
  )
}

fn check_may_be_part_of(index: SubjectIndex, id: Str, whole_id: Str) {
  next_id = above(index, whole_id)
  if whole_id == id or next_id == id or (next_id is some(next) and above(index, next) == id) {
    fail calls.invalid(
      "An entry can't be part of itself, or of one of its own parts.",
      field: "part_of",
    )
  }

  if not index.has(whole_id) {
    fail calls.invalid("The entry that it was to be part of has been removed.", field: "part_of")
  }
}

fn is_too_deep(index: SubjectIndex, id: Str) -> Bool {
  above(index, id) is some(second)
    and above(index, second) is some(third)
    and above(index, third) is not none
}
