// The subjects that are in use, but in no entry of the index.
import fields
import extra/text_order
import server/backend { Staff }
import ./access
import ./state { State }
import ./subject_index { topic }
import ./subjects { Subject, distinct }

// `inquiry_count` counts those that are unanswered.
pub data LooseSubject { name: Text, source_count: Int = 0, inquiry_count: Int = 0 }

pub LooseSubject is fields.Fields

// In alphabetical order. Each is spelled as in the catalog, if it's there.
export query list(staff: Staff, db: State) -> List<LooseSubject> {
  var by_key = Map<Text, LooseSubject>()
  for row in db.sources.all() {
    // An earlier release may have saved two spellings that are now the same.
    for subject in distinct(row.value().subjects) {
      if not is_loose(db, subject) { continue }
      by_key.get_or_insert(subject.match_key, LooseSubject { name: subject.name }).source_count += 1
    }
  }

  asked = access.pick_from_files(db, staff, file => {
    subject = file.inquiry.subject
    if file.inquiry.is_unanswered() and is_loose(db, subject) { some(subject) } else { none }
  })

  for subject in asked {
    by_key.get_or_insert(subject.match_key, LooseSubject { name: subject.name }).inquiry_count += 1
  }

  var found = by_key.values()
  text_order.sort_by(edit found, it => it.name)
  found
}

fn is_loose(db: State, subject: Subject) -> Bool { topic(db.index, subject.match_key) is :loose(_) }
