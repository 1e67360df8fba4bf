// Who may see and do what. Queries and mutations get their rows from these functions, and don't
// test the user themselves.
import server/backend { User }
import server/private_rows { Private }
import ./roles { Role }

pub fn is_inspector(user: User) -> Bool { user.role >= Role.inspector.rank() }

// Returns none if the row is in someone else's logbook.
pub fn open<T>(user: User, stored: Private<T>) -> read T? {
  from stored

  claim (result is not none) == (stored.owner == user.id)

  stored.read(private_rows.read_as(user.id))
}
