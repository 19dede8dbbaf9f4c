// Who may see and do what. Queries and mutations get their rows from these functions, and don't
// test the user themselves.
import calls
import server/backend { User }
import ./state { Corner, State }

// The corners that `user` is on, each with its id, newest first.
pub fn own_corners(db: State, user: User) -> List<(Text, Corner)> {
  db.corners.all_with_key(it => it.person, user.id).reversed().map(row => (row.key(), row.value()))
}

// An outsider gets the same answer whether or not the corner exists.
pub fn corner(db: State, user: User, id: Str) -> Corner {
  claim succeeds == (db.corners.row(id) is some(saved) and saved.people.has(user.id))
  claim if succeeds {
    db.corners.row(id) is some(saved) and identical(result, saved)
  }

  if db.corners.get(id) is some(found) and found.people.has(user.id) { return found }
  fail calls.not_found("You aren't on that corner. Ask one of its buskers for an invitation.")
}

pub fn hosted_corner(db: State, user: User, id: Str) -> Corner {
  found = corner(db, user, id)
  if found.host_id != user.id { fail calls.forbidden("Only the corner's host can do that.") }
  found
}

// Whoever has a corner's code may join it. They may have typed it in lower case.
pub fn invited_corner(db: State, code: Str) -> (Text, Corner) {
  db.corners.find(it => it.code, code.trim().upper_ascii())
    else fail calls.not_found("No corner has that code. Check it, or ask for a new invitation.")
}
