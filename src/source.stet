// A source in the society's catalog, as it's saved.
import ../share/years { Years }
import ./subjects { Subject }

pub type Title = Text
  where not it.is_blank() and it.char_count() <= 150, "Enter a title of up to 150 characters."

pub type Remark = Text where it.char_count() <= 200, "Keep this to 200 characters."

pub type SourceKind =
  | ledger
  | minute_book
  | register
  | deeds
  | map
  | newspaper
  | photographs
  | letters
  | other

pub data Source {
  title: Title,
  kind: SourceKind,
  subjects: List<Subject>,
  years: Years,
  shelf: Remark = "",
  donor: Remark = "",
  added_at: Moment,
}
