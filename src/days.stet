// The two requests about a day. new_day.stet and turns.stet do the work. A request's address comes
// from its file's name, so moving one would cut off the pages that are open.
import calls
import server/backend { Tx, User }
import ../share/turn { Move }
import ./access
import ./new_day
import ./state { State }
import ./turns

// Starts a single day, and returns its number.
export mutation start(user: User, edit db: State, edit tx: Tx, id: Text) -> Int {
  claim succeeds == new_day.may_start(old db, user, id)
  claim if succeeds {
    (old db).days.row((id, result)) is none and db.days.row((id, result)) is not none
  }

  corner = access.hosted_corner(db, user, id)
  order = new_day.draw_line_up(db, edit tx, id, corner, "day")
  new_day.begin(edit db, edit tx, id, corner, order, corner.length, corner.pace)
}

// `turn` is how many turns the person had seen played.
export mutation take_turn(
  user: User,
  edit db: State,
  edit tx: Tx,
  id: Text,
  number: Int,
  turn: Int,
  move: Move,
) {
  // A fair move is never refused, and what's saved is the move that was asked for.
  claim succeeds == turns.is_fair(old db, user, (id, number), turn, move)
  claim if succeeds { turns.has_played(db, (id, number), turn, move) }
  claim if succeeds { db.days.differs_only_at(old db.days, (id, number)) }

  var day = access.day_to_play(db, user, id, number, turn)
  seat = day.game.current_seat()
  hand = access.own_hand(db, user, id, seat) else panic("every seat is dealt a hand")
  if turns.refusal(move, hand, day.game) is some(reason) { fail calls.invalid(reason) }
  spec seated = day.seats
  day.seats[seat].is_on_break = false
  prove every at, was in seated { day.seats[at].player == was.player }
  turns.make_move(edit db, edit tx, (id, number), day, hand, move)
}
