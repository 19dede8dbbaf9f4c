// Who may see and do what. Queries and mutations get their rows from these functions, and don't
// test the user themselves.
import calls
import unicode
import server/backend { User }
import server/private_rows
import server/store
import ./day { Day, DayKey }
import ./festival { Festival }
import ./hand { Hand }
import ./state { Corner, DayIndexes, Remark, State }

// The corners that `user` is on, each with its id, newest first.
pub fn own_corners(db: State, user: User) -> List<(Text, Corner)> {
  db.corners.all_with_key(it => it.person, user.id).reversed().map(row => (row.key(), row.value()))
}

// An outsider gets the same answer whether or not the corner exists.
pub fn corner(db: State, user: User, id: Str) -> Corner {
  claim succeeds == (db.corners.row(id) is some(saved) and saved.people.has(user.id))
  claim if succeeds {
    db.corners.row(id) is some(saved) and identical(result, saved)
  }

  if db.corners.get(id) is some(found) and found.people.has(user.id) { return found }
  fail calls.not_found("You aren't on that corner. Ask one of its buskers for an invitation.")
}

pub fn hosted_corner(db: State, user: User, id: Str) -> Corner {
  found = corner(db, user, id)
  if found.host_id != user.id { fail calls.forbidden("Only the corner's host can do that.") }
  found
}

pub fn corner_to_take_over(db: State, user: User, id: Str) -> Corner {
  found = corner(db, user, id)
  if found.host_id == user.id { fail calls.invalid("You're already the host.") }
  found
}

// Whoever has a corner's code may join it. They may have typed it in lower case.
pub fn invited_corner(db: State, code: Str) -> (Text, Corner) {
  db.corners.find(it => it.code, unicode.trim(code).upper_ascii())
    else fail calls.not_found("No corner has that code. Check it, or ask for a new invitation.")
}

// The oldest comes first, and each has its id.
pub fn remarks(db: State, user: User, id: Str) -> List<(Text, Remark)> {
  _ = corner(db, user, id)
  db.remarks.all().under(id).map(row => (row.key().1, row.value()))
}

// Everyone on a corner may watch its days.
pub fn day(db: State, user: User, id: Str, number: Int) -> Day {
  claim if succeeds { identical(db.days.row((id, number)), some(result)) }

  _ = corner(db, user, id)
  db.days.get((id, number)) else fail calls.not_found("That corner has had no such day.")
}

// The oldest comes first, and each has its number.
pub fn days(db: State, user: User, id: Str) -> List<(Int, Day)> {
  _ = corner(db, user, id)
  db.days.all().under(id).map(row => (row.key().1, row.value()))
}

// The oldest comes first, and each has its number.
pub fn festivals(db: State, user: User, id: Str) -> List<(Int, Festival)> {
  _ = corner(db, user, id)
  db.festivals.all().under(id).map(row => (row.key().1, row.value()))
}

// Returns the festival's number too. The day needn't have begun.
pub fn festival_of_day(db: State, user: User, id: Str, number: Int) -> (Int, Festival)? {
  _ = corner(db, user, id)
  (key, festival) = try db.festivals.find(it => it.day, (id, number))
  (key.1, festival)
}

// Those of a festival's days that have begun, in order.
pub fn festival_days(db: State, user: User, id: Str, festival: Festival) -> List<Day> {
  claim if succeeds {
    festival.first_day + result.size - 1 == min(festival.last_day(), db.days_started(id))
  }

  claim if succeeds {
    every later, found in result {
      identical(db.days.row((id, festival.first_day + later)), some(found))
    }
  }

  _ = corner(db, user, id)
  begun = min(festival.last_day(), db.days_started(id)) - festival.first_day + 1
  days_from(db.days, id, festival.first_day, begun)
}

// This is given just the days, so that secrecy.stet's proofs needn't follow its loop.
fn days_from(
  all: store.Table<DayKey, Day, store.InMemory, DayIndexes>,
  id: Str,
  first: Int,
  count: Size,
) -> List<Day> {
  List.filled_by(
    count,
    later => all.get((id, first + later)) else panic("a corner keeps every day"),
  )
}

// Returns the day if it's waiting for a move from `user`. `turn` is how many turns they had seen
// played, so that a screen that's out of date can't make a move on a street that it hasn't shown.
pub fn day_to_play(db: State, user: User, id: Str, number: Int, turn: Int) -> Day {
  claim if succeeds {
    not result.game.is_over() and result.is_turn_of(user.id) and result.game.turns.size == turn
  }

  claim if succeeds { identical(db.days.row((id, number)), some(result)) }

  found = day(db, user, id, number)
  if found.game.is_over() { fail calls.invalid("The day is over.") }
  if found.game.turns.size != turn { fail calls.invalid("That turn has already been played.") }
  if not found.is_turn_of(user.id) { fail calls.forbidden("It isn't your turn.") }
  found
}

// Returns none if that seat's hand is someone else's.
pub fn own_hand(db: State, user: User, id: Str, seat: Int) -> Hand? {
  claim if result is not none {
    db.hands().row((id, seat)) is some(saved) and saved.owner == user.id
  }

  stored = try db.hands().get((id, seat))
  try stored.read(private_rows.read_as(user.id))
}

// The server may look at the current seat's hand, but only once it has to play that turn.
pub fn overdue_hand(db: State, key: DayKey, now: Moment) -> Hand? {
  claim if result is not none { db.days.row(key) is some(saved) and saved.is_overdue(now) }

  waiting = try db.days.get(key)
  if not waiting.is_overdue(now) { return none }
  stored = try db.hands().get((key.0, waiting.game.current_seat()))
  try stored.read(private_rows.read_as(waiting.current().player.id()))
}
