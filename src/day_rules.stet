// How a saved day may change. `State.rules` holds every change to these, whichever mutation or job
// made it. They're about who acts and when, since game.stet proves what a move does to the coins.
import ./day { Day, DayKey }
import ./state { State }

// `user_id` is "" for the server's own job.
pub fn is_moved_in_turn(was: Day, now: Day, user_id: Str, time: Moment) -> Bool {
  if now.game == was.game { return true }
  is_one_move = not was.game.is_over() and now.game.turns.size == was.game.turns.size + 1
  is_one_move and (was.is_turn_of(user_id) or (user_id == "" and was.is_overdue(time)))
}

pub fn is_collected_by_its_busker(was: Day, now: Day, user_id: Str) -> Bool {
  now.game.coins == was.game.coins
    or was.is_turn_of(user_id)
    or (user_id == "" and was.current().player is :house(_))
}

// A Game's coins add up to the purses of those who have paid, so this means that nobody pays twice.
pub fn keeps_payments(was: Day, now: Day) -> Bool {
  (people, coins) = (now.game.people, now.game.coins)
  people.size >= was.game.people.size
    and coins.size == was.game.coins.size
    and (every i, person in was.game.people { person.place is not :paid or people[i] == person })
    and (every seat, had in was.game.coins { coins[seat] >= had })
}

pub fn keeps_its_terms(was: Day, now: Day) -> Bool {
  if was.game.is_over() { return now == was }
  now.game.rounds == was.game.rounds
    and now.pace == was.pace
    and now.seats.size == was.seats.size
    and every i, seat in was.seats { now.seats[i].player == seat.player }
}

pub fn is_started_by_host(before: State, key: DayKey, day: Day, user_id: Str) -> Bool {
  corner = before.corners.get(key.0) else return false
  corner.host_id == user_id
    and before.day_in_play(key.0) is none
    and day.game.rounds == corner.length.rounds
    and day.game.turns.is_empty()
}
