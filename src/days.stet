// Starting a day, and taking a turn in it.
import calls
import server/backend { Tx, User }
import server/private_rows { Private }
import ../share/street
import ../share/turn { Move }
import ./access
import ./day { Day, DayKey, Player, Seat }
import ./game { Game, Rounds, Seats }
import ./hand { Hand }
import ./luck
import ./state { Corner, State }

// Returns the new day's number.
export mutation start(user: User, edit db: State, edit tx: Tx, id: Text) -> Int {
  corner = access.hosted_corner(db, user, id)
  if db.day_in_play(id) is not none { fail calls.invalid("A day has already started.") }
  seats = shuffled_seats(corner, edit tx)
  seat_count = Seats.of(seats.size)
    else fail calls.invalid("A day needs two buskers. Invite a friend, or add a house busker.")

  deal(edit db, edit tx, id, seats)
  game = Game(seat_count, Rounds(corner.length.rounds), luck.arrivals(edit tx))
  number = db.days_started(id) + 1
  db.days.insert((id, number), Day { seats, pace: corner.pace, game, turn_began: tx.now })
  number
}

fn shuffled_seats(corner: Corner, edit tx: Tx) -> List<Seat> {
  claim result.size == corner.busker_count()
  claim every id in corner.people {
    any seat in result { seat.player == :person(id) }
  }

  claim every busker in corner.house {
    any seat in result { seat.player == :house(busker) }
  }

  claim every seat in result { corner.has(seat.player) and not seat.is_on_break }

  var seats = corner.people.map(id => Seat { player: :person(id) })
  seats += corner.house.map(busker => Seat { player: :house(busker) })
  luck.shuffle(edit tx, edit seats)
  seats
}

fn deal(edit db: State, edit tx: Tx, id: Str, seats: [Seat]) {
  _ = db.hands.remove_range(:under(id))
  for number, seat in seats {
    invariant every at in 0..number { db.hands.row((id, at))?.owner == seats[at].player.owner() }

    hand = Hand { cards: [luck.card(edit tx), luck.card(edit tx), luck.card(edit tx)] }
    db.hands.put((id, number), Private(seat.player.owner(), hand))
  }
}

// `turn` is how many turns the person had seen played.
export mutation take_turn(
  user: User,
  edit db: State,
  edit tx: Tx,
  id: Text,
  number: Int,
  turn: Int,
  move: Move,
) {
  var day = access.day_to_play(db, user, id, number, turn)
  seat = day.game.current_seat()
  hand = access.own_hand(db, user, id, seat) else panic("every seat is dealt a hand")
  if refusal(move, hand, day.game) is some(reason) { fail calls.invalid(reason) }
  day.seats[seat].is_on_break = false
  make_move(edit db, edit tx, (id, number), day, hand, move)
}

// Says why the current busker can't make `move`, or returns none if they can.
fn refusal(move: Move, hand: Hand, game: Game) -> Str? {
  match move {
    :perform(act) if not hand.cards.has(act) => "You don't have that card."
    :pass_hat if street.coins_in_ring(game.people) == 0 =>
      "There's nobody in the ring to pay. Play a card to draw a crowd."
    else => none
  }
}

// Makes the current seat's move, and saves the day. `hand` is that seat's.
pub fn make_move(edit db: State, edit tx: Tx, key: DayKey, take day: Day, hand: Hand, move: Move) {
  proved require match move {
    :perform(act) => hand.cards.has(act)
    :pass_hat => street.coins_in_ring(day.game.people) > 0
  }

  var game = day.game
  match move {
    :perform(act) => {
      next_hand = hand.after_playing(act, luck.card(edit tx)) else never
      db.hands.put((key.0, game.current_seat()), Private(day.current().player.owner(), next_hand))
      game.perform(act, luck.arrivals(edit tx))
    }
    :pass_hat => game.pass_hat()
  }

  db.days.put(key, Day { ..day, game, turn_began: tx.now })
}
