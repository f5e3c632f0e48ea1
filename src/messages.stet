// What an asker adds to an inquiry after sending it, and the flag that tells the volunteers.
import calls { Seen }
import server/backend { Staff, Tx, User }
import ../share/message_limit { max_messages }
import ./access
import ./inquiry { MessageText }
import ./leads
import ./research { Reading }
import ./state { State }
import ./steps

export mutation send(user: User, edit db: State, edit tx: Tx, id: Text, text: MessageText) {
  var file = access.own_file(db, user, id)
  steps.apply(edit file.inquiry, :message(text), tx.now)
  if file.inquiry.message_count() > max_messages {
    fail calls.invalid(
      "You've already sent {max_messages} messages, which is all that an inquiry takes."
    )
  }

  // Nothing returns without a lead, and a message is no exception (see NOTES.md).
  if file.inquiry.status is :waiting and leads.best(db, id, file.inquiry) is some(lead) {
    steps.apply(edit file.inquiry, :returned(lead.source.title), tx.now)
  }

  steps.save(edit db, file)
  if not db.unread.has(id) { db.unread.insert(id, tx.now) }
}

export mutation mark_read(staff: Staff, edit db: State, seen: Seen<Reading>) {
  file = access.file_to_change(db, staff, seen.value.id)
  seen.check_unchanged(
    Reading(file),
    message: "The asker has just sent another message. Read that one too, and then mark it.",
  )
  db.unread.remove(file.id)
}
