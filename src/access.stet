// Who may see and do what. Queries and mutations get their rows from these functions, and don't
// test the user themselves.
import server/backend { User }
import ./state { Corner, State }

// The corners that `user` is on, each with its id, newest first.
pub fn own_corners(db: State, user: User) -> List<(Text, Corner)> {
  db.corners.all_with_key(it => it.person, user.id).reversed().map(row => (row.key(), row.value()))
}
