// A corner between days: who is there, who is sitting out, and what the host has chosen.
import calls
import server/backend { User }
import ../share/corner { DayLength, HouseBusker, Pace }
import ../share/writing { SelfContained, self_contained }
import ./access
import ./corners
import ./shown_name
import ./standings { Program }
import ./state { Corner, State }
import ./takeover { Request }

pub data Person {
  key id: Text,
  name: SelfContained,
  is_host: Bool,
  is_you: Bool,
  is_sitting_out: Bool,
}

pub data Lobby {
  name: SelfContained,
  code: Text,
  is_host: Bool,
  is_sitting_out: Bool,
  people: List<Person>,
  house: List<HouseBusker>,
  line_up_size: Int,  // how many buskers a new day or festival would have
  length: DayLength,
  pace: Pace,
  takeover: Request?,
  days_started: Int,
  is_day_in_play: Bool,
  is_entrant: Bool,    // whether you're in the festival that's under way
  is_playing: Bool,    // whether you have a seat in the day that's in play
  festival: Program?,  // the one that's under way
}

export query show(user: User, db: State, id: Text) -> Lobby {
  corner = access.corner(db, user, id)
  Lobby {
    name: self_contained(corner.name),
    code: corner.code,
    is_host: corner.host_id == user.id,
    is_sitting_out: corner.sitting_out.has(user.id),
    people: corner.people.map(person_id => Person {
      id: person_id,
      name: shown_name.of_person(db, person_id),
      is_host: person_id == corner.host_id,
      is_you: person_id == user.id,
      is_sitting_out: corner.sitting_out.has(person_id),
    }),
    house: corner.house,
    line_up_size: corner.line_up_size(),
    length: corner.length,
    pace: corner.pace,
    takeover: takeover.request_on(db, corner),
    days_started: db.days_started(id),
    is_day_in_play: db.day_in_play(id) is not none,
    is_entrant: db.is_entered(id, :person(user.id)),
    is_playing: db.is_playing(id, :person(user.id)),
    festival: if db.festival_under_way(id) is some(festival) {
      standings.program(db, user, id, festival.first_day)
    } else {
      none
    },
  }
}

// This says which is wanted, so that asking from two tabs doesn't undo it.
export mutation set_sitting_out(user: User, edit db: State, id: Text, is_sitting_out: Bool) {
  // Nothing stops someone who is on the corner, and nothing else about any corner changes.
  claim succeeds == ((old db).corners.row(id)?.people.has(user.id) == true)
  claim db.corners.differs_only_at(old db.corners, id)
  claim if succeeds {
    (old db).corners.row(id) is some(was)
      and db.corners.row(id) is some(now)
      and now.sitting_out.has(user.id) == is_sitting_out
      and identical(now, Corner { ..was, sitting_out: now.sitting_out })
  }

  // Seats, breaks, clocks, coins and cards are all in these.
  claim identical(db.days, old db.days)
    and identical(db.festivals, old db.festivals)
    and identical(db.hands(), old db.hands())

  var corner = access.corner(db, user, id)
  corner.sitting_out.retain(other => other != user.id)
  if is_sitting_out { corner.sitting_out.push(user.id) }
  db.corners.put(id, corner)
}

export mutation set_length(user: User, edit db: State, id: Text, length: DayLength) {
  db.corners.put(id, Corner { ..access.hosted_corner(db, user, id), length })
}

export mutation set_pace(user: User, edit db: State, id: Text, pace: Pace) {
  db.corners.put(id, Corner { ..access.hosted_corner(db, user, id), pace })
}

export mutation add_house_busker(user: User, edit db: State, id: Text, busker: HouseBusker) {
  var corner = access.hosted_corner(db, user, id)
  if corner.house.has(busker) { return }
  if corner.is_full() { fail calls.invalid("The corner is full.") }
  corner.house.push(busker)
  db.corners.put(id, corner)
}

export mutation remove_house_busker(user: User, edit db: State, id: Text, busker: HouseBusker) {
  var corner = access.hosted_corner(db, user, id)
  corners.check_is_free_to_remove(db, id, :house(busker))
  corner.house.retain(other => other != busker)
  db.corners.put(id, corner)
}
