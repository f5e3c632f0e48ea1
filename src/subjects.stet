// What an inquiry or a source is about, such as "Rose Cottage" or "Blacksmiths".
import server/store
import ../share/spelling { can_be_seen, match_key, visible_part }

pub type SubjectName = Text
  where not it.is_blank() and it.char_count() <= 80, "Enter a subject of up to 80 characters."

// Subjects are compared by `match_key`, and shown by `name`.
pub data Subject { name: SubjectName, match_key: Text }

pub Subject is store.Row {
  version = 2
  fn upgrade(take old: SubjectV1) -> Subject {
    // The old key is dropped on purpose. `stet check` objects to a new upgrade that skips a field.
    _ = old.match_key
    Subject { name: old.name, match_key: match_key(old.name) }
  }
}

// Its key was made by `respelling.former_key`.
data SubjectV1 { name: SubjectName, match_key: Text }

pub SubjectV1 is store.Row

// Pasted text can have marks that nobody sees, which would keep it from matching the same words.
pub fn Subject.new(typed: SubjectName) -> Subject {
  claim result.has_true_key()
  claim if utf8_chars(typed).all(can_be_seen) { result.name == typed }
  claim utf8_chars(result.name).filter(can_be_seen) == utf8_chars(typed).filter(can_be_seen)

  proof utf8_back(visible_part(typed), typed)
  name = SubjectName.of(visible_part(typed)) else typed  // A name can't be left blank.
  Subject { name, match_key: match_key(name) }
}

pub fn Subject.has_true_key(self) -> Bool { @match_key == match_key(@name) }

pub spec fn are_same(name: SubjectName, other: SubjectName) -> Bool {
  match_key(name) == match_key(other)
}

// Keeps the first spelling of each subject.
pub fn distinct(subjects: [Subject]) -> List<Subject> {
  claim every kept in result { subjects.has(kept) }

  var by_key = Map<Text, Subject>()
  for subject in subjects { _ = by_key.get_or_insert(subject.match_key, subject) }
  by_key.values()
}

test "what can't be seen makes no difference to a subject" {
  mark = each(
    "\u{ad}",
    "\u{61c}",
    "\u{200b}",
    "\u{200e}",
    "\u{200f}",
    "\u{202a}",
    "\u{202e}",
    "\u{2060}",
    "\u{2066}",
    "\u{2069}",
    "\u{feff}",
  )
  name = "The Old Forge"
  for at in 0..=name.size {
    expect Subject("{name[..at]}{mark}{name[at..]}") == Subject { name, match_key: "old forge" }
  }
}

test "accents and zero-width joiners are saved as they're typed" {
  name: SubjectName = each("Café", "Cafe\u{301}", "a\u{200d}b", "a\u{200c}b")
  expect Subject(name).name == name
  expect Subject("\u{200e}{name}").name == name
}
