// Proves that what's hidden from an asker makes no difference to what they're sent. Nothing calls
// this code: `stet prove` proves it.
import server/backend { User }
import server/private_rows { Private }
import ./access
import ./asking
import ./catalog
import ./flag { Flag }
import ./inquiry { Inquiry }
import ./roles { Role }
import ./search { Notes, Search }
import ./state { SearchKey, State }
import ./subject_index { IndexEntry }

// A refusal could give a secret away too, so it's compared as well.
type Sent<T, E> = replied(T) | refused(E)

fn sent<T, E>(query: fn() -> T fails E) -> Sent<T, E> {
  :replied(query() catch refusal { return :refused(refusal) })
}

// ## What's secret

// The two states have the same catalog, and agree on this user's inquiries and on the searches for
// those. Anything else may differ: the index, all of the notes and flags, and other people's
// inquiries and searches.
spec fn look_alike(db: State, other: State, user: User) -> Bool {
  identical(db.sources, other.sources) and every id: Text {
    if db.inquiries.row(id)?.owner == user.id or other.inquiries.row(id)?.owner == user.id {
      identical(db.inquiries.row(id), other.inquiries.row(id)) and have_same_searches(db, other, id)
    }
  }
}

spec fn have_same_searches(db: State, other: State, id: Text) -> Bool {
  every source_id: Text {
    identical(db.searches.row((id, source_id)), other.searches.row((id, source_id)))
  }
}

// The proofs below would say little if `look_alike` asked too much. So this shows that it lets any
// note, flag or entry change, and another person's inquiry, and any search for that inquiry.
pub fn secrets_may_differ(
  edit db: State,
  user: User,
  note: (SearchKey, Private<Notes>),
  entry: (Text, IndexEntry),
  flag: (Text, Flag?),
  id: Text,
  theirs: Private<Inquiry>,
  source_id: Text,
  made: Search?,
) -> ProofOnly<Bool> fails nothing {
  claim result

  if theirs.owner == user.id or db.inquiries.get(id)?.owner == user.id { return proof_only(true) }

  before = copy db
  db.notes.put(note.0, note.1)
  db.index.put(entry.0, entry.1)
  if flag.1 is some(raised) { db.unread.put(flag.0, raised) } else { db.unread.remove(flag.0) }
  db.inquiries.put(id, theirs)
  if made is some(logged) {
    db.searches.put((id, source_id), logged)
  } else {
    db.searches.remove((id, source_id))
  }

  proof_only(look_alike(before, db, user))
}

// ## What an asker is sent

pub fn page_gives_nothing_away(db: State, other: State, user: User, id: Text) -> ProofOnly<Bool>
    fails nothing {
  proved require look_alike(db, other, user)
  claim result

  here = sent(() => asking.one(user, db, id))
  there = sent(() => asking.one(user, other, id))
  if db.inquiries.get(id) is some(stored) and access.own(user, stored) is some(saved) {
    proof pages_agree(db, other, id, saved)
  }

  proof_only(identical(here, there))
}

pub fn list_gives_nothing_away(db: State, other: State, user: User) -> ProofOnly<Bool>
    fails nothing {
  proved require look_alike(db, other, user)
  claim result

  here = sent(() => asking.mine(user, db))
  there = sent(() => asking.mine(user, other))
  proof own_inquiries_agree(db, other, user)
  prove every (id, saved) in access.own_inquiries(db, user) {
    shows_alike(db, other, id, saved)
  } by {
    pages_agree(db, other, id, saved)
  }

  proof_only(identical(here, there))
}

pub fn subjects_give_nothing_away(db: State, other: State, user: User) -> ProofOnly<Bool>
    fails nothing {
  proved require identical(db.sources, other.sources) and user.role < Role.volunteer.rank()
  claim result

  here = sent(() => catalog.known_subjects(user, db))
  there = sent(() => catalog.known_subjects(user, other))
  proof_only(identical(here, there))
}

// ## Lemmas
// A walk is in key order, so two walks that have the same rows give the same list.

proof fn searches_agree(db: State, other: State, id: Text) {
  require have_same_searches(db, other, id)

  claim identical(asking.searches_for(db.searches, id), asking.searches_for(other.searches, id))

  same_members_sorted(
    asking.searches_for(db.searches, id),
    asking.searches_for(other.searches, id),
    (a, b) => a.0 < b.0,
  )
}

spec fn shows_alike(db: State, other: State, id: Text, saved: Inquiry) -> Bool {
  if asking.shown(db, id, saved) returns here {
    if asking.shown(other, id, saved) returns there { identical(here, there) }
  }
}

proof fn pages_agree(db: State, other: State, id: Text, saved: Inquiry) {
  require have_same_searches(db, other, id), identical(db.sources, other.sources)

  claim shows_alike(db, other, id, saved)

  searches_agree(db, other, id)
}

proof fn own_inquiries_agree(db: State, other: State, user: User) {
  require look_alike(db, other, user)

  claim identical(access.own_inquiries(db, user), access.own_inquiries(other, user))

  same_members_sorted(
    access.own_inquiries(db, user),
    access.own_inquiries(other, user),
    (a, b) => a.0 < b.0,
  )
}
