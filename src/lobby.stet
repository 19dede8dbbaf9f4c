// A corner between days: who is there, and what the host has chosen.
import calls
import server/backend { User }
import ../share/corner { DayLength, HouseBusker, Pace }
import ./access
import ./account
import ./corners
import ./standings { Program }
import ./state { Corner, State }
import ./takeover { Request }

pub data Person { key id: Text, name: Text, is_host: Bool, is_you: Bool }

pub data Lobby {
  name: Text,
  code: Text,
  is_host: Bool,
  people: List<Person>,
  house: List<HouseBusker>,
  length: DayLength,
  pace: Pace,
  takeover: Request?,
  days_started: Int,
  is_day_in_play: Bool,
  is_playing: Bool,    // whether you have a seat in that day
  festival: Program?,  // the one that's under way
}

export query show(user: User, db: State, id: Text) -> Lobby {
  corner = access.corner(db, user, id)
  Lobby {
    name: corner.name,
    code: corner.code,
    is_host: corner.host_id == user.id,
    people: corner.people.map(person_id => Person {
      id: person_id,
      name: account.name_of(db, person_id),
      is_host: person_id == corner.host_id,
      is_you: person_id == user.id,
    }),
    house: corner.house,
    length: corner.length,
    pace: corner.pace,
    takeover: takeover.request_on(db, corner),
    days_started: db.days_started(id),
    is_day_in_play: db.day_in_play(id) is not none,
    is_playing: db.is_playing(id, :person(user.id)),
    festival: if db.festival_under_way(id) is some(festival) {
      standings.program(db, user, id, festival.first_day)
    } else {
      none
    },
  }
}

export mutation set_length(user: User, edit db: State, id: Text, length: DayLength) {
  db.corners.put(id, Corner { ..access.hosted_corner(db, user, id), length })
}

export mutation set_pace(user: User, edit db: State, id: Text, pace: Pace) {
  db.corners.put(id, Corner { ..access.hosted_corner(db, user, id), pace })
}

export mutation add_house_busker(user: User, edit db: State, id: Text, busker: HouseBusker) {
  var corner = access.hosted_corner(db, user, id)
  if corner.house.has(busker) { return }
  if corner.is_full() { fail calls.invalid("The corner is full.") }
  corner.house.push(busker)
  db.corners.put(id, corner)
}

export mutation remove_house_busker(user: User, edit db: State, id: Text, busker: HouseBusker) {
  var corner = access.hosted_corner(db, user, id)
  corners.check_is_free_to_remove(db, id, :house(busker))
  corner.house.retain(other => other != busker)
  db.corners.put(id, corner)
}
