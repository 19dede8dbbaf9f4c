// Starting a festival and each of its later days, and calling it off.
import calls
import server/backend { Tx, User }
import ./access
import ./day_rules
import ./days
import ./festival { Festival }
import ./state { State }

// Its first day begins at once. Returns the festival's number on the corner.
export mutation start(user: User, edit db: State, edit tx: Tx, id: Text) -> Int {
  claim succeeds == days.may_start(old db, user, id)

  corner = access.hosted_corner(db, user, id)
  days.check_nothing_is_under_way(db, id)
  days.check_has_two_to_play(corner, "festival")
  festival = Festival {
    entrants: days.shuffled_buskers(corner, edit tx),
    length: corner.length,
    pace: corner.pace,
    first_day: db.days_started(id) + 1,
  }

  seats = days.seats_for(festival.order(0), corner)

  // So the first day seats just those who are dealt in, whatever other rows the store has.
  prove every person_id in corner.people {
    (any seat in seats { seat.player == :person(person_id) })
      == not corner.sitting_out.has(person_id)
  }

  prove every busker in corner.house {
    any seat in seats { seat.player == :house(busker) }
  }

  prove every seat in seats { corner.has(seat.player) }
  _ = days.begin(edit db, edit tx, id, seats, festival.length, festival.pace)
  number = db.festivals_started(id) + 1
  db.festivals.insert((id, number), festival)
  prove db.days.row((id, (old db).days_started(id) + 1)) is some(day)
    and db.corners.row(id) is some(saved)
    and day_rules.only_the_absent_rest(day.seats, saved)
  number
}

// `number` is the one that the day will have on the corner, so that a request which comes twice, or
// from a screen that's out of date, can't start the day after.
export mutation start_day(user: User, edit db: State, edit tx: Tx, id: Text, number: Int) {
  // It doesn't matter who else is still on the corner, or who is sitting out.
  claim succeeds == (is_between_days(old db, user, id) and number == (old db).days_started(id) + 1)
  claim if succeeds { db.days.row((id, number)) is not none }

  corner = access.hosted_corner(db, user, id)
  festival = db.festival_under_way(id) else fail calls.invalid("That festival has ended.")
  if db.day_in_play(id) is not none { fail calls.invalid("A day has already started.") }
  if number != db.days_started(id) + 1 { fail calls.invalid("That isn't the next day.") }
  seats = days.seats_for(festival.order(number - festival.first_day), corner)
  _ = days.begin(edit db, edit tx, id, seats, festival.length, festival.pace)
  prove identical(db.festival_under_way(id), some(festival))
  prove db.days.row((id, number)) is some(day) and day_rules.is_dealt(db, id, day.seats)
  prove db.days.row((id, number)) is some(day)
    and db.corners.row(id) is some(saved)
    and day_rules.only_the_absent_rest(day.seats, saved)
}

// `number` is the festival's, so that a screen that's out of date can't call off a later one.
export mutation call_off(user: User, edit db: State, id: Text, number: Int) {
  claim succeeds == (is_between_days(old db, user, id) and number == (old db).festivals_started(id))
  claim if succeeds { db.festival_under_way(id) is none }
  claim identical(db.days, old db.days)

  _ = access.hosted_corner(db, user, id)
  festival = db.festival_under_way(id) else fail calls.invalid("That festival has ended.")
  if number != db.festivals_started(id) { fail calls.invalid("That festival has ended.") }
  if db.day_in_play(id) is not none {
    fail calls.invalid("A day is under way. You can call the festival off once it's over.")
  }

  db.festivals.put((id, number), Festival { ..festival, called_off_after: db.days_started(id) })
}

// Whether `user` hosts a corner whose festival is waiting for its next day.
spec fn is_between_days(db: State, user: User, id: Str) -> Bool {
  db.corners.row(id) is some(corner)
    and corner.people.has(user.id)
    and corner.host_id == user.id
    and db.festival_under_way(id) is not none
    and db.day_in_play(id) is none
}
