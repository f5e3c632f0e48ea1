// One source, and the inquiries that it has been or could be searched for.
import server/backend { Staff }
import ./access
import ./catalog { Entry }
import ./desk { Summary, summarize }
import ./leads
import ./search { Outcome }
import ./state { State }

pub data PastSearch { inquiry: Summary, outcome: Outcome }

pub data SourceUses { entry: Entry, to_search: List<Summary>, searched: List<PastSearch> }

export query of_source(staff: Staff, db: State, id: Text) -> SourceUses {
  held = access.source(db, staff, id)
  counter = leads.Counter(db)
  concerned = access.pick_from_files(db, staff, file => {
    is_lead = file.inquiry.is_unanswered() and leads.matches(held, file.inquiry)
    if is_lead or db.searches.has((file.id, id)) {
      some(summarize(db, staff, counter, file))
    } else {
      none
    }
  })

  var found = SourceUses { entry: Entry(id, held), to_search: [], searched: [] }
  for inquiry in concerned.sorted_by(it => it.asked_at) {
    if db.searches.has((inquiry.id, id)) {
      outcome = access.notes(db, staff, inquiry.id, id).outcome
      found.searched.push(PastSearch { inquiry, outcome })
    } else {
      found.to_search.push(inquiry)
    }
  }

  found
}
