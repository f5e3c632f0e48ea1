// An inquiry as it's saved.
import ../share/inquiry_status { Status }
import ../share/years { Years }
import ./subjects { Subject }

pub type Question = Text
  where not it.is_blank() and it.char_count() <= 5_000,
    "Write your question, in up to 5,000 characters."

pub type InquiryKind = house | trade | event | other

pub type ReplyText = Text
  where not it.is_blank() and it.char_count() <= 10_000, "Write a reply of up to 10,000 characters."

pub data Reply { signed: Text, text: ReplyText }

// What an asker adds to an inquiry after its question.
pub type MessageText = Text
  where not it.is_blank() and it.char_count() <= 2_000, "Write a message of up to 2,000 characters."

// The asker sees every step, so nothing private belongs in one. An inquiry is `put_back` to wait
// if a change to the catalog or the index took its last lead, and `put_back_by_refiling` if a
// refiling did.
pub type Step =
  | answered(Reply)
  | nothing_found(Reply)
  | returned(source_title: Text)
  | put_back
  | refiled(old_subject: Text, old_years: Years)
  | withdrawn
  | put_back_by_refiling
  | message(MessageText)

pub data Event { at: Moment, step: Step }

pub data Inquiry {
  kind: InquiryKind,
  subject: Subject,
  years: Years,
  question: Question,
  asked_at: Moment,
  status: Status = :open,
  history: List<Event> = [],
}

pub fn Inquiry.is_unanswered(self) -> Bool { @status.is_unanswered() }

pub fn Inquiry.messages(self) -> List<MessageText> {
  @history.filter_map(it => if it.step is :message(text) { some(text) } else { none })
}

pub fn Inquiry.message_count(self) -> Int { @history.count(it => it.step is :message(_)) }

// Whether there's a message since the last reply, even one that has been marked as read.
pub fn Inquiry.is_owed_a_reply(self) -> Bool {
  @history.last_where(it => it.step is :message(_) | :answered(_) | :nothing_found(_))?.step
    is some(:message(_))
}
