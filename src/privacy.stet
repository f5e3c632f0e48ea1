// Proves that what's hidden from an asker makes no difference to what they're sent. Nothing calls
// this code: `stet prove` proves it.
import server/backend { User }
import server/private_rows { Private }
import ./asking
import ./catalog
import ./inquiry { Inquiry }
import ./roles { Role }
import ./search { Notes }
import ./state { SearchKey, State }

// A refusal could give a secret away too, so it's compared as well.
type Sent<T, E> = replied(T) | refused(E)

fn sent<T, E>(query: fn() -> T fails E) -> Sent<T, E> {
  :replied(query() catch refusal { return :refused(refusal) })
}

pub fn notes_stay_hidden(
  edit db: State,
  user: User,
  id: Text,
  key: SearchKey,
  notes: Private<Notes>,
) -> ProofOnly<Bool> fails nothing {
  claim result

  before = (
    sent(() => asking.one(user, db, id)),
    sent(() => asking.mine(user, db)),
    sent(() => catalog.known_subjects(user, db)),
  )
  db.notes.put(key, notes)
  after = (
    sent(() => asking.one(user, db, id)),
    sent(() => asking.mine(user, db)),
    sent(() => catalog.known_subjects(user, db)),
  )
  proof_only(identical(before, after))
}

// `asking.mine` has a claim of its own, that it lists nobody else's inquiry.
pub fn other_inquiries_stay_hidden(
  edit db: State,
  user: User,
  id: Text,
  other_id: Text,
  other: Private<Inquiry>,
) -> ProofOnly<Bool> fails nothing {
  claim result

  is_own = other.owner == user.id or db.inquiries.get(other_id)?.owner == user.id
  if is_own or user.role >= Role.volunteer.rank() { return proof_only(true) }

  before = (sent(() => asking.one(user, db, id)), sent(() => catalog.known_subjects(user, db)))
  db.inquiries.put(other_id, other)
  after = (sent(() => asking.one(user, db, id)), sent(() => catalog.known_subjects(user, db)))
  proof_only(identical(before, after))
}
