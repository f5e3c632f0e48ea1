// What an asker sees and does. Nothing here reads the volunteers' notes.
import codec
import server/backend { After, Tx, User }
import server/private_rows { Private }
import ../share/years { Years }
import ./access
import ./calendar
import ./inquiry { Inquiry, InquiryKind, Question, Status }
import ./state { State }
import ./subjects { Subject, SubjectName }

// What someone writes to the society.
pub data Letter {
  kind: InquiryKind = :house,
  subject: SubjectName,
  years: Years,
  question: Question,
}

pub data OwnInquiry { key id: Text, letter: Letter, asked_at: Moment, status: Status }

pub fn Letter.new(saved: Inquiry) -> Letter {
  Letter {
    kind: saved.kind,
    subject: saved.subject.name,
    years: saved.years,
    question: saved.question,
  }
}

fn shown(id: Str, saved: Inquiry) -> OwnInquiry {
  OwnInquiry { id, letter: Letter(saved), asked_at: saved.asked_at, status: saved.status }
}

// The newest comes first.
export query mine(user: User, db: State) -> List<OwnInquiry> {
  own = access.own_inquiries(db, user).map(((id, saved)) => shown(id, saved))
  own.sorted_by(it => it.asked_at).reversed()
}

// The id is random, since one from `tx.new_id()` would show how many others have written.
export mutation ask(_user: User, letter: Letter) -> After<NewInquiry, Text> {
  After(NewInquiry { id: codec.hex(Random.bytes(12)), letter })
}

data NewInquiry { id: Text, letter: Letter }

NewInquiry is backend.Change {
  fn save(self, _user: User, edit db: State, edit tx: Tx) -> Text {
    calendar.check_not_in_future(@letter.years, tx.now)
    asked = Inquiry {
      kind: @letter.kind,
      subject: Subject(@letter.subject),
      years: @letter.years,
      question: @letter.question,
      asked_at: tx.now,
    }

    db.inquiries.insert(@id, Private(tx.user_id, asked))
    @id
  }
}
