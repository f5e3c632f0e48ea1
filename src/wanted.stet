// What the society should ask donors for.
import fields
import server/backend { Staff }
import ../share/years
import ./access
import ./inquiry { Inquiry }
import ./state { State }

// A new source on this subject, in any of these years, would bring an inquiry back.
pub data Want { subject: Text, years: Text, inquiry_count: Int, first_asked_at: Moment }

pub Want is fields.Fields

// The subject with the most waiting inquiries comes first, and then the one asked about earliest.
export query list(staff: Staff, db: State) -> List<Want> {
  var by_subject = Map<Text, List<Inquiry>>()
  for file in access.all_files(db, staff).sorted_by(it => it.inquiry.asked_at) {
    if file.inquiry.status is :waiting {
      by_subject.get_or_insert(file.inquiry.subject.match_key, []).push(file.inquiry)
    }
  }

  by_subject.values().map(waiting => want_for(waiting)).sorted_by(want => -want.inquiry_count)
}

fn want_for(oldest_first: [Inquiry]) -> Want {
  Want {
    subject: oldest_first[0].subject.name,
    years: years.merged(oldest_first.map(it => it.years)).map(span => span.label()).join(", "),
    inquiry_count: oldest_first.size,
    first_asked_at: oldest_first[0].asked_at,
  }
}
