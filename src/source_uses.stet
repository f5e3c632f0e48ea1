// One source, and the inquiries that it has been or could be searched for.
import server/backend { Staff }
import ./access
import ./catalog { ListedSource }
import ./desk { Summary, summarize }
import ./lead_finder { LeadFinder }
import ./leads
import ./research { EarlierFiling, earlier_filing }
import ./search { Outcome }
import ./state { State }

pub data PastSearch { inquiry: Summary, outcome: Outcome, made_for: EarlierFiling? }

// `matched_subject` is for a source that matches only through the index.
pub data NeededSearch { inquiry: Summary, matched_subject: Text? }

// `entry` is the source. The field keeps that name, since it's part of what's sent.
pub data SourceUses {
  entry: ListedSource,
  to_search: List<NeededSearch>,
  searched: List<PastSearch>,
}

export query of_source(staff: Staff, db: State, id: Text) -> SourceUses {
  held = access.source(db, staff, id)
  finder = LeadFinder(db.sources, db.index)
  concerned = access.pick_from_files(db, staff, file => {
    is_wanted = file.inquiry.is_unanswered() and leads.matches(db.index, held, file.inquiry)
    logged = db.searches.get((file.id, id))
    if not is_wanted and logged is none { return none }
    made_for = if logged is some(made) {
      earlier_filing(db.index, file.inquiry, made)
    } else {
      none
    }

    matched_subject = leads.matched_subject(db.index, held, file.inquiry)
    some((summarize(db, staff, finder, file), made_for, matched_subject))
  })

  var found = SourceUses { entry: ListedSource(id, held), to_search: [], searched: [] }
  for (inquiry, made_for, matched_subject) in concerned.sorted_by(it => it.0.asked_at) {
    if db.searches.has((inquiry.id, id)) {
      outcome = access.notes(db, staff, inquiry.id, id).outcome
      found.searched.push(PastSearch { inquiry, outcome, made_for })
    } else {
      found.to_search.push(NeededSearch { inquiry, matched_subject })
    }
  }

  found
}
