// What an asker sees and does. Nothing here reads the volunteers' notes.
import codec
import server/backend { After, Tx, User }
import server/private_rows { Private }
import ../share/inquiry_status { Status }
import ../share/years { Years }
import ./access
import ./calendar
import ./inquiry { Event, Inquiry, InquiryKind, Question }
import ./search { Search }
import ./source { Source, SourceKind }
import ./state { SearchKey, State }
import ./steps
import ./subjects { Subject, SubjectName }

// What someone writes to the society.
pub data Letter {
  kind: InquiryKind = :house,
  subject: SubjectName,
  years: Years,
  question: Question,
}

pub data CheckedSource { title: Text, kind: SourceKind, years: Years, checked_at: Moment }

pub data OwnInquiry {
  key id: Text,
  letter: Letter,
  asked_at: Moment,
  status: Status,
  history: List<Event>,
  checked: List<CheckedSource>,
}

pub fn Letter.new(saved: Inquiry) -> Letter {
  Letter {
    kind: saved.kind,
    subject: saved.subject.name,
    years: saved.years,
    question: saved.question,
  }
}

pub fn shown(db: State, id: Str, saved: Inquiry) -> OwnInquiry {
  OwnInquiry {
    id,
    letter: Letter(saved),
    asked_at: saved.asked_at,
    status: saved.status,
    history: saved.history,
    checked: checked_sources(db.searches, db.sources, id),
  }
}

pub fn searches_for(searches: state.Searches, id: Str) -> List<(SearchKey, Search)> {
  claim every (key, made) in result { key.0 == id and identical(searches.row(key), some(made)) }
  claim every source_id: Text {
    if searches.row((id, source_id)) is not none {
      any (key, _) in result { key.1 == source_id }
    }
  }

  claim every i in 1..result.size { result[i - 1].0 < result[i].0 }

  searches.all().under(id).to_list()
}

fn checked_sources(
  searches: state.Searches,
  sources: state.Sources,
  id: Str,
) -> List<CheckedSource> {
  claim lists_searched_sources(searches, sources, id, result)

  checked = searches_for(searches, id).map((((_, source_id), made)) => {
    held = sources.get(source_id) else panic("a source that has been searched stays in the catalog")
    CheckedSource {
      title: held.title,
      kind: held.kind,
      years: held.years,
      checked_at: made.searched_at,
    }
  })

  checked.sorted_by(it => it.checked_at)
}

// The page is of one of the user's own inquiries, and shows it just as it's saved.
spec fn is_true_to_records(db: State, user: User, page: OwnInquiry) -> Bool {
  db.inquiries.row(page.id) is some(stored)
    and access.own(user, stored) is some(saved)
    and page.letter.kind == saved.kind
    and page.letter.subject == saved.subject.name
    and page.letter.years == saved.years
    and page.letter.question == saved.question
    and page.asked_at == saved.asked_at
    and page.status == saved.status
    and identical(page.history, saved.history)
    and lists_searched_sources(db.searches, db.sources, page.id, page.checked)
}

// The list has a line for each source that was searched for this inquiry, and no other lines.
spec fn lists_searched_sources(
  searches: state.Searches,
  sources: state.Sources,
  id: Text,
  checked: [CheckedSource],
) -> Bool {
  is_complete = every source_id: Text {
    if searches.row((id, source_id)) is some(made) {
      any line in checked { describes(line, sources.row(source_id), made) }
    }
  }

  is_true = every line in checked {
    any source_id: Text {
      searches.row((id, source_id)) is some(made) and describes(line, sources.row(source_id), made)
    }
  }

  is_complete and is_true and checked.size == searches.count_in(:under(id))
}

spec fn describes(line: CheckedSource, cataloged: Source?, made: Search) -> Bool {
  cataloged is some(held)
    and (line.title, line.kind, line.years) == (held.title, held.kind, held.years)
    and line.checked_at == made.searched_at
}

// The newest comes first.
export query mine(user: User, db: State) -> List<OwnInquiry> {
  claim succeeds and every listed in result { is_true_to_records(db, user, listed) }
  claim succeeds and every id: Text {
    (db.inquiries.row(id)?.owner == user.id) == any listed in result { listed.id == id }
  }

  claim succeeds and result.all_distinct(listed => listed.id)
  claim succeeds
    and every i in 1..result.size { result[i - 1].asked_at.ms() >= result[i].asked_at.ms() }

  own = access.own_inquiries(db, user).map(((id, saved)) => shown(db, id, saved))
  own.sorted_by(it => -it.asked_at.ms())
}

export query one(user: User, db: State, id: Text) -> OwnInquiry {
  claim succeeds == (db.inquiries.row(id)?.owner == user.id)
  claim if succeeds { result.id == id and is_true_to_records(db, user, result) }

  shown(db, id, access.own_inquiry(db, user, id))
}

// The id is random, since one from `tx.new_id()` would show how many others have written.
export mutation ask(_user: User, letter: Letter) -> After<NewInquiry, Text> {
  After(NewInquiry { id: codec.hex(Random.bytes(12)), letter })
}

data NewInquiry { id: Text, letter: Letter }

NewInquiry is backend.Change {
  fn save(self, _user: User, edit db: State, edit tx: Tx) -> Text {
    calendar.check_not_in_future(@letter.years, tx.now)
    asked = Inquiry {
      kind: @letter.kind,
      subject: Subject(@letter.subject),
      years: @letter.years,
      question: @letter.question,
      asked_at: tx.now,
    }

    db.inquiries.insert(@id, Private(tx.user_id, asked))
    @id
  }
}

export mutation withdraw(user: User, edit db: State, edit tx: Tx, id: Text) {
  steps.record(edit db, access.own_file(db, user, id), :withdrawn, tx.now)
  db.unread.remove(id)
}
