// Starting a day, and taking a turn in it.
import calls
import server/backend { Tx, User }
import server/private_rows { Private }
import ../share/street
import ../share/turn { Move }
import ./access
import ./day { Day, DayKey, Player, Seat }
import ./day_rules
import ./game { Game, Rounds, Seats }
import ./hand { Hand, keeps_the_rest }
import ./luck
import ./state { Corner, State }

// Returns the new day's number.
export mutation start(user: User, edit db: State, edit tx: Tx, id: Text) -> Int {
  claim succeeds
    == ((old db).corners.row(id) is some(saved)
      and saved.people.has(user.id)
      and saved.host_id == user.id
      and 2 <= saved.busker_count() <= 6
      and (old db).day_in_play(id) is none)
  claim if succeeds {
    (old db).days.row((id, result)) is none and db.days.row((id, result)) is not none
  }

  corner = access.hosted_corner(db, user, id)
  if db.day_in_play(id) is not none { fail calls.invalid("A day has already started.") }
  seats = shuffled_seats(corner, edit tx)
  seat_count = Seats.of(seats.size)
    else fail calls.invalid("A day needs two buskers. Invite a friend, or add a house busker.")

  deal(edit db, edit tx, id, seats)
  game = Game(seat_count, Rounds(corner.length.rounds), luck.arrivals(edit tx))
  number = db.days_started(id) + 1
  db.days.insert((id, number), Day { seats, pace: corner.pace, game, turn_began: tx.now })
  number
}

fn shuffled_seats(corner: Corner, edit tx: Tx) -> List<Seat> {
  claim result.size == corner.busker_count()
  claim every id in corner.people {
    any seat in result { seat.player == :person(id) }
  }

  claim every busker in corner.house {
    any seat in result { seat.player == :house(busker) }
  }

  claim every seat in result { corner.has(seat.player) and not seat.is_on_break }

  var seats = corner.people.map(id => Seat { player: :person(id) })
  seats += corner.house.map(busker => Seat { player: :house(busker) })
  luck.shuffle(edit tx, edit seats)
  seats
}

fn deal(edit db: State, edit tx: Tx, id: Str, seats: [Seat]) {
  db.remove_hands(id)
  for number, seat in seats {
    invariant every at in 0..number { db.hands().row((id, at))?.owner == seats[at].player.owner() }
    invariant every key: (Text, Int) {
      key.0 == id or identical(db.hands().row(key), (old db).hands().row(key))
    }

    hand = Hand { cards: [luck.card(edit tx), luck.card(edit tx), luck.card(edit tx)] }
    db.put_hand((id, number), Private(seat.player.owner(), hand))
  }
}

// `turn` is how many turns the person had seen played.
export mutation take_turn(
  user: User,
  edit db: State,
  edit tx: Tx,
  id: Text,
  number: Int,
  turn: Int,
  move: Move,
) {
  // A fair move is never refused, and what's saved is the move that was asked for.
  claim succeeds == is_fair(old db, user, (id, number), turn, move)
  claim if succeeds { has_played(db, (id, number), turn, move) }
  claim if succeeds { db.days.differs_only_at(old db.days, (id, number)) }

  var day = access.day_to_play(db, user, id, number, turn)
  seat = day.game.current_seat()
  hand = access.own_hand(db, user, id, seat) else panic("every seat is dealt a hand")
  if refusal(move, hand, day.game) is some(reason) { fail calls.invalid(reason) }
  spec seated = day.seats
  day.seats[seat].is_on_break = false
  prove every at, was in seated { day.seats[at].player == was.player }
  make_move(edit db, edit tx, (id, number), day, hand, move)
}

spec fn is_fair(db: State, user: User, key: DayKey, turn: Int, move: Move) -> Bool {
  (some(corner), some(day)) = (db.corners.row(key.0), db.days.row(key)) else return false
  corner.people.has(user.id)
    and day.is_turn_of(user.id)
    and day.game.turns.size == turn
    and match move {
      :perform(act) => day_rules.current_hand(db, key.0, day) is some(hand) and hand.cards.has(act)
      :pass_hat => street.coins_in_ring(day.game.people) > 0
    }
}

// Says why the current busker can't make `move`, or returns none if they can.
fn refusal(move: Move, hand: Hand, game: Game) -> Str? {
  match move {
    :perform(act) if not hand.cards.has(act) => "You don't have that card."
    :pass_hat if street.coins_in_ring(game.people) == 0 =>
      "There's nobody in the ring to pay. Play a card to draw a crowd."
    else => none
  }
}

// Makes the current seat's move, and saves the day.
pub fn make_move(edit db: State, edit tx: Tx, key: DayKey, take day: Day, hand: Hand, move: Move) {
  require key.1 == db.days_started(key.0)  // The hands are the latest day's.
  proved require day_rules.current_hand(db, key.0, day) == hand
  proved require match move {
    :perform(act) => hand.cards.has(act)
    :pass_hat => street.coins_in_ring(day.game.people) > 0
  }

  claim match move {
    :perform(act) =>
      day_rules.current_hand(db, key.0, old day) is some(next) and keeps_the_rest(hand, next, act)
    :pass_hat => identical(db.hands(), old db.hands())
  }

  claim db.days.differs_only_at(old db.days, key)
  claim db.days.row(key) is some(saved)
    and identical(saved.seats, old day.seats)
    and saved.pace == old day.pace
    and saved.game.rounds == old day.game.rounds
    and saved.turn_began == tx.now
  claim has_played(db, key, old day.game.turns.size, move)

  var game = day.game
  match move {
    :perform(act) => {
      next_hand = hand.after_playing(act, luck.card(edit tx)) else never
      db.put_hand((key.0, game.current_seat()), Private(day.current().player.owner(), next_hand))
      game.perform(act, luck.arrivals(edit tx))
    }
    :pass_hat => game.pass_hat()
  }

  db.days.put(key, Day { ..day, game, turn_began: tx.now })
}

// Whether the saved day's latest turn is `move`, and comes after `earlier` others.
spec fn has_played(db: State, key: DayKey, earlier: Int, move: Move) -> Bool {
  saved = db.days.row(key) else return false
  latest = saved.game.turns.last() else return false
  saved.game.turns.size == earlier + 1 and match latest.outcome {
    :performed(act, _) => move == :perform(act)
    :collected(_) => move is :pass_hat
  }
}
