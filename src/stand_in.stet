// The turns that the server takes: a house busker's, and those of someone who isn't there.
import calls
import server/backend { Now, Tx, User }
import server/jobs
import ./access
import ./day { DayKey }
import ./state { database, State }
import ./strategy
import ./turns

export mutation set_on_break(user: User, edit db: State, id: Text, number: Int, is_on_break: Bool) {
  claim if succeeds {
    db.days.row((id, number)) is some(saved)
      and saved.seat_of(user.id) is some(own)
      and saved.seats[own].is_on_break == is_on_break
  }

  var day = access.day(db, user, id, number)
  seat = day.seat_of(user.id) else fail calls.forbidden("You're only watching this day.")
  if day.game.is_over() { fail calls.invalid("The day is over.") }
  day.seats[seat].is_on_break = is_on_break
  db.days.put((id, number), day)
}

// The page counts down to a turn's deadline by this.
export query time(_user: User, now: Now) -> Moment { now }

// Runs until the server stops.
pub fn take_turns() {
  jobs.when_due(database, db => db.days.times(it => it.due), take_turn)
}

// Someone who has run out of time is put on a break, so that the others only wait for them once.
fn take_turn(edit db: State, edit tx: Tx, key: DayKey) {
  var day = db.days.get(key) else panic("a row that's due is there")
  hand = access.overdue_hand(db, key, tx.now) else panic("the turn is due, and its seat has a hand")
  player = copy day.current().player
  if player is :person(_) { day.seats[day.game.current_seat()].is_on_break = true }
  move = strategy.choose(player, hand, day.game)
  turns.make_move(edit db, edit tx, key, day, hand, move)
}
