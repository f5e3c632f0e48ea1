// What the society should ask donors for.
import fields
import server/backend { Staff }
import ../share/years
import ../share/years { Years }
import ./access
import ./state { State }
import ./subject_index { Topic, topic }
import ./subjects { Subject }

// A new source on this subject, in any of these years, would bring an inquiry back.
pub data Want { subject: Text, years: Text, inquiry_count: Int, first_asked_at: Moment }

pub Want is fields.Fields

data Waiting { subject: Subject, years: Years, asked_at: Moment }

// The subject with the most waiting inquiries comes first, and then the one asked about earliest.
export query list(staff: Staff, db: State) -> List<Want> {
  all_waiting = access.pick_from_files(db, staff, file => {
    asked = file.inquiry
    if asked.status is not :waiting { return none }
    some(Waiting { subject: asked.subject, years: asked.years, asked_at: asked.asked_at })
  })

  var by_subject = Map<Topic, List<Waiting>>()
  for waiting in all_waiting.sorted_by(it => it.asked_at) {
    by_subject.get_or_insert(topic(db.index, waiting.subject.match_key), []).push(waiting)
  }

  by_subject
    .map((wanted, waiting) => want_for(db, wanted, waiting))
    .sorted_by(want => -want.inquiry_count)
}

fn want_for(db: State, wanted: Topic, oldest_first: [Waiting]) -> Want {
  entry = if wanted is :indexed(id) { db.index.get(id) } else { none }
  Want {
    subject: entry?.heading.name else oldest_first[0].subject.name,
    years: years.merged(oldest_first.map(it => it.years)).map(span => span.label()).join(", "),
    inquiry_count: oldest_first.size,
    first_asked_at: oldest_first[0].asked_at,
  }
}
