// Saved rows, for the tests that build a State by hand.
import ../../share/inquiry_status { Status }
import ../../share/years { Years }
import ../inquiry { Inquiry }
import ../source { Source }
import ../state { State }
import ../subject_index { IndexEntry }
import ../subjects { Subject, SubjectName }

pub fn mill_ledger() -> Source {
  Source {
    title: "Mill ledger",
    kind: :ledger,
    subjects: [Subject("Mill")],
    years: Years { first: 1890, last: 1910 },
    added_at: Moment.epoch(),
  }
}

pub fn mill_inquiry(status: Status) -> Inquiry {
  Inquiry {
    kind: :house,
    subject: Subject("Mill"),
    years: Years { first: 1880, last: 1900 },
    question: "Who was there?",
    asked_at: Moment.epoch(),
    status,
  }
}

// The entry's id is its heading.
pub fn put_entry(
  edit db: State,
  heading: SubjectName,
  also: SubjectName? = none,
  part_of: Text? = none,
) {
  var entry = IndexEntry { heading: Subject(heading), part_of }
  if also is some(name) { entry.other_names = [Subject(name)] }
  db.index.put(heading, entry)
}
