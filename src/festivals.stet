// Starting a festival and each of its later days, and calling it off.
import calls
import server/backend { Tx, User }
import ./access
import ./festival { Festival }
import ./new_day
import ./state { State }

// Its first day begins at once. Returns the festival's number on the corner.
export mutation start(user: User, edit db: State, edit tx: Tx, id: Text) -> Int {
  claim succeeds == new_day.may_start(old db, user, id)

  corner = access.hosted_corner(db, user, id)
  festival = Festival {
    entrants: new_day.draw_line_up(db, edit tx, id, corner, "festival"),
    length: corner.length,
    pace: corner.pace,
    first_day: db.days_started(id) + 1,
  }

  _ = new_day.begin(edit db, edit tx, id, corner, festival.order(0), festival.length, festival.pace)
  number = db.festivals_started(id) + 1
  db.festivals.insert((id, number), festival)
  number
}

// `number` is the one that the day will have on the corner, so that a request which comes twice, or
// from a screen that's out of date, can't start the day after.
export mutation start_day(user: User, edit db: State, edit tx: Tx, id: Text, number: Int) {
  // It doesn't matter who else is still on the corner, or who is sitting out.
  claim succeeds == (is_between_days(old db, user, id) and number == (old db).days_started(id) + 1)
  claim if succeeds { db.days.row((id, number)) is not none }

  corner = access.hosted_corner(db, user, id)
  festival = db.festival_under_way(id) else fail calls.invalid("That festival has ended.")
  new_day.check_no_day_is_in_play(db, id)
  if number != db.days_started(id) + 1 { fail calls.invalid("That isn't the next day.") }
  order = festival.order(number - festival.first_day)
  _ = new_day.begin(edit db, edit tx, id, corner, order, festival.length, festival.pace)
}

// `number` is the festival's, so that a screen that's out of date can't call off a later one.
export mutation call_off(user: User, edit db: State, id: Text, number: Int) {
  claim succeeds == (is_between_days(old db, user, id) and number == (old db).festivals_started(id))
  claim if succeeds { db.festival_under_way(id) is none }
  claim identical(db.days, old db.days)

  _ = access.hosted_corner(db, user, id)
  festival = db.festival_under_way(id) else fail calls.invalid("That festival has ended.")
  if number != db.festivals_started(id) { fail calls.invalid("That festival has ended.") }
  if db.day_in_play(id) is not none {
    fail calls.invalid("A day is under way. You can call the festival off once it's over.")
  }

  db.festivals.put((id, number), Festival { ..festival, called_off_after: db.days_started(id) })
}

// Whether `user` hosts a corner whose festival is waiting for its next day.
spec fn is_between_days(db: State, user: User, id: Str) -> Bool {
  db.corners.row(id) is some(corner)
    and corner.people.has(user.id)
    and corner.host_id == user.id
    and db.festival_under_way(id) is not none
    and db.day_in_play(id) is none
}
