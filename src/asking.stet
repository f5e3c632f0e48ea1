// What an asker sees and does. Nothing here reads the volunteers' notes.
import codec
import server/backend { After, Tx, User }
import server/private_rows { Private }
import ../share/years { Years }
import ./access
import ./calendar
import ./inquiry { Event, Inquiry, InquiryKind, Question, Status }
import ./source { SourceKind }
import ./state { State }
import ./steps
import ./subjects { Subject, SubjectName }

// What someone writes to the society.
pub data Letter {
  kind: InquiryKind = :house,
  subject: SubjectName,
  years: Years,
  question: Question,
}

pub data CheckedSource { title: Text, kind: SourceKind, years: Years, checked_at: Moment }

pub data OwnInquiry {
  key id: Text,
  letter: Letter,
  asked_at: Moment,
  status: Status,
  history: List<Event>,
  checked: List<CheckedSource>,
}

pub fn Letter.new(saved: Inquiry) -> Letter {
  Letter {
    kind: saved.kind,
    subject: saved.subject.name,
    years: saved.years,
    question: saved.question,
  }
}

fn shown(db: State, id: Str, saved: Inquiry) -> OwnInquiry {
  OwnInquiry {
    id,
    letter: Letter(saved),
    asked_at: saved.asked_at,
    status: saved.status,
    history: saved.history,
    checked: checked_sources(db.searches, db.sources, id),
  }
}

fn checked_sources(
  searches: state.Searches,
  sources: state.Sources,
  id: Str,
) -> List<CheckedSource> {
  checked = searches.all().under(id).to_list().map((((_, source_id), made)) => {
    held = sources.get(source_id) else panic("a source that has been searched stays in the catalog")
    CheckedSource {
      title: held.title,
      kind: held.kind,
      years: held.years,
      checked_at: made.searched_at,
    }
  })

  checked.sorted_by(it => it.checked_at)
}

// The newest comes first.
export query mine(user: User, db: State) -> List<OwnInquiry> {
  claim if succeeds {
    every listed in result { db.inquiries.row(listed.id)?.owner == user.id }
  }

  own = access.own_inquiries(db, user).map(((id, saved)) => shown(db, id, saved))
  own.sorted_by(it => -it.asked_at.ms())
}

export query one(user: User, db: State, id: Text) -> OwnInquiry {
  claim succeeds == (db.inquiries.row(id)?.owner == user.id)

  shown(db, id, access.own_inquiry(db, user, id))
}

// The id is random, since one from `tx.new_id()` would show how many others have written.
export mutation ask(_user: User, letter: Letter) -> After<NewInquiry, Text> {
  After(NewInquiry { id: codec.hex(Random.bytes(12)), letter })
}

data NewInquiry { id: Text, letter: Letter }

NewInquiry is backend.Change {
  fn save(self, _user: User, edit db: State, edit tx: Tx) -> Text {
    calendar.check_not_in_future(@letter.years, tx.now)
    asked = Inquiry {
      kind: @letter.kind,
      subject: Subject(@letter.subject),
      years: @letter.years,
      question: @letter.question,
      asked_at: tx.now,
    }

    db.inquiries.insert(@id, Private(tx.user_id, asked))
    @id
  }
}

export mutation withdraw(user: User, edit db: State, edit tx: Tx, id: Text) {
  file = access.InquiryFile { id, asker_id: user.id, inquiry: access.own_inquiry(db, user, id) }
  steps.record(edit db, file, :withdrawn, tx.now)
}
