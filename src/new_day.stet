// Starting a day, whether it's a single one or a festival's.
import calls
import server/backend { Tx, User }
import server/private_rows { Private }
import ../share/corner { DayLength, Pace, too_few_buskers }
import ./day { Day, Player, Seat }
import ./day_rules
import ./game { Game, Rounds, Seats }
import ./hand { Hand }
import ./luck
import ./state { Corner, State }

// Whether `user` may start a single day or a festival.
pub spec fn may_start(db: State, user: User, id: Str) -> Bool {
  db.corners.row(id) is some(corner)
    and corner.people.has(user.id)
    and corner.host_id == user.id
    and corner.people.count(person_id => not corner.sitting_out.has(person_id)) + corner.house.size
      >= 2
    and db.day_in_play(id) is none
    and db.festival_under_way(id) is none
}

pub fn check_no_day_is_in_play(db: State, id: Str) {
  if db.day_in_play(id) is not none { fail calls.invalid("A day has already started.") }
}

// Shuffles the buskers who aren't sitting out, or fails if `what` can't start. That's "day" or
// "festival".
pub fn draw_line_up(db: State, edit tx: Tx, id: Str, corner: Corner, what: Str) -> List<Player> {
  if db.festival_under_way(id) is not none { fail calls.invalid("A festival is under way.") }
  check_no_day_is_in_play(db, id)
  if corner.line_up_size() < 2 {
    fail calls.invalid(too_few_buskers(what, not corner.sitting_out.is_empty()))
  }

  shuffled_buskers(corner, edit tx)
}

fn shuffled_buskers(corner: Corner, edit tx: Tx) -> List<Player> {
  claim result.size == corner.line_up_size()
  claim every id in corner.people { result.has(:person(id)) == not corner.sitting_out.has(id) }
  claim every busker in corner.house { result.has(:house(busker)) }
  claim every player in result { corner.has(player) }

  var players =
    corner.people.filter(id => not corner.sitting_out.has(id)).map(id => Player.person(id))
  players += corner.house.map(busker => Player.house(busker))
  luck.shuffle(edit tx, edit players)
  players
}

// Saves the corner's next day, with a new street and new hands, and returns its number.
pub fn begin(
  edit db: State,
  edit tx: Tx,
  id: Str,
  corner: Corner,
  order: [Player],
  length: DayLength,
  pace: Pace,
) -> Int {
  claim identical(db.corners, old db.corners) and identical(db.festivals, old db.festivals)
  claim result == (old db).days_started(id) + 1
    and db.days.differs_only_at(old db.days, (id, result))
  claim (old db).days.row((id, result)) is none
  claim db.days.row((id, result)) is some(saved)
    and saved.seats.map(seat => seat.player) == order
    and saved.game.turns.is_empty()
    and not saved.game.is_over()
  claim db.days.row((id, result)) is some(saved) and day_rules.is_dealt(db, id, saved.seats)
  claim db.days.row((id, result)) is some(saved)
    and day_rules.only_the_absent_are_on_a_break(saved.seats, corner)

  seats = seats_for(order, corner)
  deal(edit db, edit tx, id, seats)
  game = Game(Seats(seats.size), Rounds(length.rounds), luck.arrivals(edit tx))
  number = db.days_started(id) + 1
  db.days.insert((id, number), Day { seats, pace, game, turn_began: tx.now })
  number
}

// A festival's entrant who has left or is sitting out still has a seat, and a stand-in plays it.
fn seats_for(order: [Player], corner: Corner) -> List<Seat> {
  claim result.map(seat => seat.player) == order and result.size == order.size
  claim every player in order {
    any seat in result { seat.player == player }
  }

  claim every seat in result { order.has(seat.player) }
  claim day_rules.only_the_absent_are_on_a_break(result, corner)

  order.map(player => Seat { player, is_on_break: not corner.deals_in(player) })
}

fn deal(edit db: State, edit tx: Tx, id: Str, seats: [Seat]) {
  db.remove_hands(id)
  for number, seat in seats {
    invariant every at in 0..number { db.hands().row((id, at))?.owner == seats[at].player.id() }
    invariant every key: (Text, Int) {
      key.0 == id or identical(db.hands().row(key), (old db).hands().row(key))
    }

    hand = Hand { cards: [luck.card(edit tx), luck.card(edit tx), luck.card(edit tx)] }
    db.put_hand((id, number), Private(seat.player.id(), hand))
  }
}
