// Writing back to an asker.
import calls { Seen }
import server/backend { Staff, Tx }
import ./access
import ./account
import ./inquiry { Reply, ReplyText, Step }
import ./reply_mail
import ./research { Standing }
import ./state { State }
import ./steps

pub type ReplyKind = answer | nothing_found

export mutation send(
  staff: Staff,
  edit db: State,
  edit tx: Tx,
  seen: Seen<Standing>,
  kind: ReplyKind,
  text: ReplyText,
) {
  // A message is a step in the history, so none has come that the volunteer wasn't sent.
  claim if succeeds {
    access.file_in(old db, staff, seen.value.id)?.inquiry.history.size == seen.value.event_count
  }

  file = access.file(db, staff, seen.value.id)
  reply = Reply { signed: account.name_of(db, tx.user_id), text }
  step: Step = if kind is :answer { :answered(reply) } else { :nothing_found(reply) }

  // This comes first, since its refusal says more than that something has changed.
  steps.check_allowed(file.inquiry, step)
  seen.check_unchanged(
    research.standing(db, staff, file),
    message: "This inquiry has changed while you were writing. Look at it again before you reply.",
  )
  steps.record(edit db, file, step, tx.now)
  prove steps.has_moved(db, staff, file, if kind is :answer { :answered } else { :waiting }, step)
  db.unread.remove(file.id)
  reply_mail.add_notice(edit tx, file.asker_id, file.id)
}
