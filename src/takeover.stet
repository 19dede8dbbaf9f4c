// Replacing a host who has gone missing. Someone asks, and becomes host if nobody objects in time.
import calls
import server/backend { Tx, User }
import server/jobs
import ../share/writing { SelfContained }
import ./access
import ./shown_name
import ./state { Corner, State, Takeover, database }

// A request as the corner's buskers see it. It takes effect at `due`.
pub data Request { asker: SelfContained, due: Moment }

pub fn request_on(db: State, corner: Corner) -> Request? {
  request = try corner.takeover
  Request { asker: shown_name.of_person(db, request.asker_id), due: request.due() }
}

export mutation ask(user: User, edit db: State, edit tx: Tx, id: Text) {
  // It takes nothing from the host, so their absence can't stop it.
  claim succeeds
    == ((old db).corners.row(id) is some(was)
      and was.people.has(user.id)
      and was.host_id != user.id
      and was.takeover is none)
  claim if succeeds { db.corners.row(id)?.takeover?.asker_id == user.id }

  corner = access.corner_to_take_over(db, user, id)
  if corner.takeover is not none {
    fail calls.invalid("Someone has already asked to take over.")
  }

  db.corners.put(id, Corner {
    ..corner,
    takeover: Takeover { asker_id: user.id, asked_at: tx.now },
  })
}

export mutation cancel(user: User, edit db: State, id: Text) {
  claim succeeds
    == ((old db).corners.row(id) is some(was)
      and was.people.has(user.id)
      and was.takeover is not none)
  claim if succeeds { db.corners.row(id) is some(now) and now.takeover is none }

  corner = access.corner(db, user, id)
  if corner.takeover is none { fail calls.invalid("That request has already ended.") }
  db.corners.put(id, Corner { ..corner, takeover: none })
}

// Runs until the server stops.
pub fn hand_over_corners() {
  jobs.when_due(database, db => db.corners.times(it => it.takeover), hand_over)
}

fn hand_over(edit db: State, edit tx: Tx, id: Text) {
  corner = db.corners.get(id) else panic("a row that's due is there")
  request = corner.takeover else panic("a corner that's due has a request")
  if tx.now < request.due() { panic("the request is due") }
  if not corner.people.has(corner.host_id) { panic("a corner's host is on it") }

  // The old host goes last, so that the corner doesn't fall back to them first.
  people = corner.people.filter(other => other != corner.host_id) + [corner.host_id]
  db.corners.put(id, Corner { ..corner, host_id: request.asker_id, people, takeover: none })
}
