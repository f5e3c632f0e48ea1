// Whose each invitation is, so that none outlasts its sender's standing.
import server/backend { Staff, Tx }
import server/members
import ./state { database, State }

// Call this whenever someone is invited or given a role. It does nothing once they've accepted.
pub fn take_over(edit db: State, tx: Tx, id: Str) {
  if is_pending(tx, id) { db.invited_by.put(id, tx.user_id) }
}

pub fn withdraw(staff: Staff, edit db: State, edit tx: Tx, id: Str) {
  members.withdraw_invitation(edit tx, id, members.as_staff(staff), database)
  db.names.remove(id)
  db.invited_by.remove(id)
}

pub fn withdraw_all_from(staff: Staff, edit db: State, edit tx: Tx, sender_id: Str) {
  for (id, sender) in db.invited_by.all().to_list() {
    if sender == sender_id and is_pending(tx, id) { withdraw(staff, edit db, edit tx, id) }
  }
}

fn is_pending(tx: Tx, id: Str) -> Bool { tx.members.get(id)?.invited == true }
