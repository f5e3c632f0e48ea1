// When an inquiry that has returned goes back to waiting. Otherwise a slip in the catalog, the
// index or a refiling would cost its asker a second report that nothing turned up.
import ./access { InquiryFile }
import ./lead_finder { LeadFinder }
import ./leads { has_lead }
import ./state { State }

// It's due once a change affects it, if it has no lead and hasn't been searched since it returned.
// `db` and `file` are as the change has left them. A change that has made a finder passes that.
pub fn is_due(
  db: State,
  file: InquiryFile,
  finder: read LeadFinder?,
  is_affected: fn() -> Bool,
) -> Bool {
  proved require if finder is some(quick) { quick.is_for(db) }
  claim if result {
    file.inquiry.status is :returned and not has_lead(db, file.id, file.inquiry)
  }

  if file.inquiry.status is not :returned { return false }

  // Looking for a lead is quick with a finder, and otherwise the slowest of these tests.
  if finder is some(quick) and quick.has_lead(db.searches, file.id, file.inquiry) { return false }
  if not is_affected() or not is_unsearched_since_return(db, file) { return false }
  finder is not none or leads.for_inquiry(db, file.id, file.inquiry).is_empty()
}

fn is_unsearched_since_return(db: State, file: InquiryFile) -> Bool {
  returned_at = file.inquiry.history.last_where(it => it.step is :returned(_))?.at else return false
  db.searches.all().under(file.id).values().all(made => made.searched_at < returned_at)
}
