// How an inquiry moves from one status to another.
import calls
import server/backend { Staff }
import server/private_rows { Private }
import ../share/inquiry_status { Status }
import ./access { InquiryFile, file_in }
import ./inquiry { Event, Inquiry, Step }
import ./state { State }

// The first row that matches wins.
table refusal(status: Status, step: Step, is_owed_a_reply: Bool) -> Str? {
  :withdrawn         | _                 | _     => access.was_withdrawn
  _                  | :answered(_)      | _     => none
  :answered          | _                 | _     => "This inquiry has already been answered."
  :waiting           | :nothing_found(_) | false => "The asker has already been told that nothing turned up."
  :open or :returned | :returned(_)      | _     => "This inquiry is already on the desk."
  _                  | _                 | _     => none
}

table new_status(step: Step) -> Status? {
  :answered(_)                       => :answered
  :nothing_found(_)                  => :waiting
  :put_back or :put_back_by_refiling => :waiting
  :returned(_)                       => :returned
  :withdrawn                         => :withdrawn
  :refiled(_, _) or :message(_)      => none
}

pub fn check_allowed(asked: Inquiry, step: Step) {
  spec has_had_a_message = any at in 0..asked.history.size {
    asked.history[at].step is :message(_) and every later in at..asked.history.size {
      asked.history[later].step is not :answered(_) | :nothing_found(_)
    }
  }

  claim if step is :nothing_found(_) {
    succeeds
      == (asked.status is :open | :returned or (asked.status is :waiting and has_had_a_message))
  }

  if refusal(asked.status, step, asked.is_owed_a_reply()) is some(reason) {
    fail calls.invalid(reason)
  }
}

// Every change of status is made here, so that it's always in the inquiry's history.
pub fn apply(edit asked: Inquiry, step: Step, now: Moment) {
  check_allowed(asked, step)
  if new_status(step) is some(status) { asked.status = status }
  asked.history.push(Event { at: now, step })
}

pub fn save(edit db: State, file: InquiryFile) {
  db.inquiries.put(file.id, Private(file.asker_id, file.inquiry))
}

pub fn record(edit db: State, file: InquiryFile, step: Step, now: Moment) {
  var moved = copy file
  apply(edit moved.inquiry, step, now)
  save(edit db, moved)
}

// ## What `record` does, for claims

// Whether the saved inquiry is as it `was`, but for this status and one more step.
pub spec fn has_moved(
  db: State,
  staff: Staff,
  was: InquiryFile,
  status: Status,
  step: Step,
) -> Bool {
  file_in(db, staff, was.id) is some(moved)
    and moved.inquiry.status == status
    and moved.asker_id == was.asker_id
    and moved.inquiry.subject == was.inquiry.subject
    and moved.inquiry.years == was.inquiry.years
    and moved.inquiry.question == was.inquiry.question
    and moved.inquiry.kind == was.inquiry.kind
    and moved.inquiry.asked_at == was.inquiry.asked_at
    and moved.inquiry.history.size == was.inquiry.history.size + 1
    and moved.inquiry.history[..was.inquiry.history.size] == was.inquiry.history
    and moved.inquiry.history[was.inquiry.history.size].step == step
}

pub spec fn has_returned(db: State, staff: Staff, was: InquiryFile) -> Bool {
  file_in(db, staff, was.id) is some(moved)
    and moved.inquiry.history.get(was.inquiry.history.size) is some(event)
    and event.step is :returned(_)
    and has_moved(db, staff, was, :returned, event.step)
}
