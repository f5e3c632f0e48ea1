// What an asker adds to an inquiry after sending it, and the flag that tells the volunteers.
import calls { Seen }
import server/backend { Staff, Tx, User }
import ../share/message_limit { max_messages }
import ./access
import ./flag { Flag }
import ./inquiry { Event, Inquiry, MessageText }
import ./leads { has_lead }
import ./research { Reading }
import ./state { State }
import ./steps

export mutation send(user: User, edit db: State, edit tx: Tx, id: Text, text: MessageText) {
  claim succeeds
    == (own_in(old db, user, id) is some(was) and was.is_unanswered() and was.message_count() < 10)

  claim if succeeds {
    own_in(old db, user, id) is some(was)
      and own_in(db, user, id) is some(asked)
      and asked.history.get(was.history.size) == Event { at: (old tx).now, step: :message(text) }
      and (asked.subject, asked.years) == (was.subject, was.years)
      and asked.status
        == if was.status is :waiting and has_lead(old db, id, was) { :returned } else { was.status }
  }

  claim identical(db.searches, (old db).searches)

  var file = access.own_file(db, user, id)
  spec was = file.inquiry
  flag = Flag { since: tx.now, position: file.inquiry.history.size }
  steps.apply(edit file.inquiry, :message(text), tx.now)
  if file.inquiry.message_count() > max_messages {
    fail calls.invalid(
      "You've already sent {max_messages} messages, which is all that an inquiry takes."
    )
  }

  // Nothing returns without a lead, and a message is no exception (see NOTES.md).
  if file.inquiry.status is :waiting and leads.best(db, id, file.inquiry) is some(lead) {
    steps.apply(edit file.inquiry, :returned(lead.source.title), tx.now)
  }

  steps.save(edit db, file)

  // The proofs of `State.rules` need to know which steps are new.
  prove db.inquiries.row(id) is some(stored)
    and access.own(user, stored) is some(saved)
    and identical(saved, file.inquiry)
  prove file.inquiry.history[was.history.size..].any(it => it.step is :message(_))
  prove file.inquiry.message_count() <= max_messages

  if not db.unread.has(id) { db.unread.insert(id, flag) }
}

spec fn own_in(db: State, user: User, id: Text) -> Inquiry? {
  copy access.own(user, try db.inquiries.row(id))
}

export mutation mark_read(staff: Staff, edit db: State, seen: Seen<Reading>) {
  claim identical(db, State { ..old db, unread: db.unread })
  claim every id: Text {
    db.unread.row(id)
      == if succeeds and id == seen.value.id { none } else { (old db).unread.row(id) }
  }

  claim if succeeds {
    access.file_in(db, staff, seen.value.id)?.inquiry.message_count() == seen.value.message_count
  }

  file = access.file_to_change(db, staff, seen.value.id)
  seen.check_unchanged(
    Reading(file),
    message: "The asker has just sent another message. Read that one too, and then mark it.",
  )
  db.unread.remove(file.id)
}
