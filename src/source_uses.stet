// One source, and the inquiries that it has been or could be searched for.
import server/backend { Staff }
import ./access
import ./catalog { Entry }
import ./desk { Summary, summarize }
import ./leads
import ./search { Outcome }
import ./state { State }

pub data PastSearch { inquiry: Summary, outcome: Outcome }

pub data SourceUses { entry: Entry, to_search: List<Summary>, searched: List<PastSearch> }

export query of_source(staff: Staff, db: State, id: Text) -> SourceUses {
  held = access.source(db, staff, id)
  var found = SourceUses { entry: Entry(id, held), to_search: [], searched: [] }
  for file in access.all_files(db, staff).sorted_by(it => it.inquiry.asked_at) {
    if db.searches.has((file.id, id)) {
      outcome = access.notes(db, staff, file.id, id).outcome
      found.searched.push(PastSearch { inquiry: summarize(db, staff, file), outcome })
    } else if file.inquiry.is_unanswered() and leads.matches(held, file.inquiry) {
      found.to_search.push(summarize(db, staff, file))
    }
  }

  found
}
