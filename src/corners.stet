// Opening a corner, and finding one's own.
import calls
import server/backend { Tx, User }
import ../share/corner { CornerName }
import ./access
import ./account
import ./state { Corner, State }

const max_corners_each = 20

pub data ListedCorner { key id: Text, name: Text, buskers: List<Text> }

export query mine(user: User, db: State) -> List<ListedCorner> {
  access.own_corners(db, user).map(((id, corner)) => ListedCorner {
    id,
    name: corner.name,
    buskers: corner.people.map(person_id => account.name_of(db, person_id)),
  })
}

// Returns the new corner's id.
export mutation open(user: User, edit db: State, edit tx: Tx, name: CornerName) -> Text {
  check_has_room_for_a_corner(db, user)
  id = tx.new_id()
  db.corners.insert(id, Corner { name, host_id: user.id, people: [user.id] })
  id
}

fn check_has_room_for_a_corner(db: State, user: User) {
  if access.own_corners(db, user).size >= max_corners_each {
    fail calls.invalid("You're already on {max_corners_each} corners. Leave one first.")
  }
}
