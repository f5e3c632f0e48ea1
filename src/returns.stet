// Bringing a waiting inquiry back to the desk by hand.
import calls
import server/backend { Staff, Tx }
import ./access
import ./leads
import ./state { State }
import ./steps

// For a lead that was left unsearched when nothing was reported.
export mutation bring_back(staff: Staff, edit db: State, edit tx: Tx, id: Text) {
  file = access.file_to_change(db, staff, id)
  best = leads.best(db, id, file.inquiry)
    else fail calls.invalid("No unsearched source shares this inquiry's subject and years.")

  steps.record(edit db, file, :returned(best.source.title), tx.now)
}
