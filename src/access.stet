// Who may see and do what. Queries and mutations get their private rows from these functions, and
// don't test the user themselves.
import server/backend { User }
import server/private_rows { Private }
import ./inquiry { Inquiry }
import ./state { State }

// Returns none if the row is someone else's.
pub fn own<T>(user: User, stored: Private<T>) -> read T? {
  from stored

  claim (result is not none) == (stored.owner == user.id)

  stored.read(private_rows.read_as(user.id))
}

pub fn own_inquiries(db: State, user: User) -> List<(Text, Inquiry)> {
  rows = db.inquiries.all_with_key(it => it.asker, user.id).to_list()
  rows.filter_map(((id, stored)) => some((id, copy try own(user, stored))))
}
