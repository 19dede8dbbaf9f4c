// A corner between days: who is there, and what the host has chosen.
import server/backend { User }
import ./access
import ./account
import ./state { State }

pub data Person { key id: Text, name: Text, is_host: Bool, is_you: Bool }

pub data Lobby { name: Text, code: Text, is_host: Bool, people: List<Person> }

export query show(user: User, db: State, id: Text) -> Lobby {
  corner = access.corner(db, user, id)
  Lobby {
    name: corner.name,
    code: corner.code,
    is_host: corner.host_id == user.id,
    people: corner.people.map(person_id => Person {
      id: person_id,
      name: account.name_of(db, person_id),
      is_host: person_id == corner.host_id,
      is_you: person_id == user.id,
    }),
  }
}
