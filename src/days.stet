// Starting a day, and taking a turn in it.
import calls
import server/backend { Tx, User }
import server/private_rows { Private }
import ../share/corner { DayLength, Pace, too_few_buskers }
import ../share/street
import ../share/turn { Move }
import ./access
import ./day { Day, DayKey, Player, Seat }
import ./day_rules
import ./game { Game, Rounds, Seats }
import ./hand { Hand, keeps_the_rest }
import ./luck
import ./state { Corner, State }

// Starts a single day, and returns its number.
export mutation start(user: User, edit db: State, edit tx: Tx, id: Text) -> Int {
  claim succeeds == may_start(old db, user, id)
  claim if succeeds {
    (old db).days.row((id, result)) is none and db.days.row((id, result)) is not none
  }

  corner = access.hosted_corner(db, user, id)
  check_nothing_is_under_way(db, id)
  check_has_two_to_play(corner, "day")
  seats = seats_for(shuffled_buskers(corner, edit tx), corner)
  begin(edit db, edit tx, id, seats, corner.length, corner.pace)
}

pub spec fn may_start(db: State, user: User, id: Str) -> Bool {
  db.corners.row(id) is some(corner)
    and corner.people.has(user.id)
    and corner.host_id == user.id
    and corner.people.count(person_id => not corner.sitting_out.has(person_id)) + corner.house.size
      >= 2
    and db.day_in_play(id) is none
    and db.festival_under_way(id) is none
}

pub fn check_nothing_is_under_way(db: State, id: Str) {
  if db.festival_under_way(id) is not none { fail calls.invalid("A festival is under way.") }
  if db.day_in_play(id) is not none { fail calls.invalid("A day has already started.") }
}

pub fn check_has_two_to_play(corner: Corner, what: Str) {
  if corner.line_up_size() < 2 {
    fail calls.invalid(too_few_buskers(what, not corner.sitting_out.is_empty()))
  }
}

// This leaves out whoever is sitting out.
pub fn shuffled_buskers(corner: Corner, edit tx: Tx) -> List<Player> {
  claim result.size == corner.line_up_size()
  claim every id in corner.people { result.has(:person(id)) == not corner.sitting_out.has(id) }
  claim every busker in corner.house { result.has(:house(busker)) }
  claim every player in result { corner.has(player) }

  var players =
    corner.people.filter(id => not corner.sitting_out.has(id)).map(id => Player.person(id))
  players += corner.house.map(busker => Player.house(busker))
  luck.shuffle(edit tx, edit players)
  players
}

// A festival's entrant who has left or is sitting out still has a seat, and a stand-in plays it.
pub fn seats_for(order: [Player], corner: Corner) -> List<Seat> {
  claim result.map(seat => seat.player) == order and result.size == order.size
  claim every player in order {
    any seat in result { seat.player == player }
  }

  claim every seat in result { order.has(seat.player) }
  claim day_rules.only_the_absent_rest(result, corner)

  order.map(player => Seat { player, is_on_break: not corner.deals_in(player) })
}

// Saves the corner's next day, with a new street and new hands, and returns its number.
pub fn begin(
  edit db: State,
  edit tx: Tx,
  id: Str,
  seats: [Seat],
  length: DayLength,
  pace: Pace,
) -> Int {
  claim identical(db.corners, old db.corners) and identical(db.festivals, old db.festivals)
  claim result == (old db).days_started(id) + 1
    and db.days.differs_only_at(old db.days, (id, result))
  claim (old db).days.row((id, result)) is none
  claim db.days.row((id, result)) is some(saved)
    and identical(saved.seats[..], seats)
    and saved.game.turns.is_empty()
    and not saved.game.is_over()
  claim day_rules.is_dealt(db, id, seats)

  deal(edit db, edit tx, id, seats)
  game = Game(Seats(seats.size), Rounds(length.rounds), luck.arrivals(edit tx))
  number = db.days_started(id) + 1
  db.days.insert((id, number), Day { seats, pace, game, turn_began: tx.now })
  number
}

fn deal(edit db: State, edit tx: Tx, id: Str, seats: [Seat]) {
  db.remove_hands(id)
  for number, seat in seats {
    invariant every at in 0..number { db.hands().row((id, at))?.owner == seats[at].player.owner() }
    invariant every key: (Text, Int) {
      key.0 == id or identical(db.hands().row(key), (old db).hands().row(key))
    }

    hand = Hand { cards: [luck.card(edit tx), luck.card(edit tx), luck.card(edit tx)] }
    db.put_hand((id, number), Private(seat.player.owner(), hand))
  }
}

// `turn` is how many turns the person had seen played.
export mutation take_turn(
  user: User,
  edit db: State,
  edit tx: Tx,
  id: Text,
  number: Int,
  turn: Int,
  move: Move,
) {
  // A fair move is never refused, and what's saved is the move that was asked for.
  claim succeeds == is_fair(old db, user, (id, number), turn, move)
  claim if succeeds { has_played(db, (id, number), turn, move) }
  claim if succeeds { db.days.differs_only_at(old db.days, (id, number)) }

  var day = access.day_to_play(db, user, id, number, turn)
  seat = day.game.current_seat()
  hand = access.own_hand(db, user, id, seat) else panic("every seat is dealt a hand")
  if refusal(move, hand, day.game) is some(reason) { fail calls.invalid(reason) }
  spec seated = day.seats
  day.seats[seat].is_on_break = false
  prove every at, was in seated { day.seats[at].player == was.player }
  make_move(edit db, edit tx, (id, number), day, hand, move)
}

spec fn is_fair(db: State, user: User, key: DayKey, turn: Int, move: Move) -> Bool {
  (some(corner), some(day)) = (db.corners.row(key.0), db.days.row(key)) else return false
  corner.people.has(user.id)
    and day.is_turn_of(user.id)
    and day.game.turns.size == turn
    and match move {
      :perform(act) => day_rules.current_hand(db, key.0, day) is some(hand) and hand.cards.has(act)
      :pass_hat => street.coins_in_ring(day.game.people) > 0
    }
}

// Says why the current busker can't make `move`, or returns none if they can.
fn refusal(move: Move, hand: Hand, game: Game) -> Str? {
  match move {
    :perform(act) if not hand.cards.has(act) => "You don't have that card."
    :pass_hat if street.coins_in_ring(game.people) == 0 =>
      "There's nobody in the ring to pay. Play a card to draw a crowd."
    else => none
  }
}

// Makes the current seat's move, and saves the day.
pub fn make_move(edit db: State, edit tx: Tx, key: DayKey, take day: Day, hand: Hand, move: Move) {
  require key.1 == db.days_started(key.0)  // The hands are the latest day's.
  proved require day_rules.current_hand(db, key.0, day) == hand
  proved require match move {
    :perform(act) => hand.cards.has(act)
    :pass_hat => street.coins_in_ring(day.game.people) > 0
  }

  claim match move {
    :perform(act) =>
      day_rules.current_hand(db, key.0, old day) is some(next) and keeps_the_rest(hand, next, act)
    :pass_hat => identical(db.hands(), old db.hands())
  }

  claim db.days.differs_only_at(old db.days, key)
  claim db.days.row(key) is some(saved)
    and identical(saved.seats, old day.seats)
    and saved.pace == old day.pace
    and saved.game.rounds == old day.game.rounds
    and saved.turn_began == tx.now
  claim has_played(db, key, old day.game.turns.size, move)

  var game = day.game
  match move {
    :perform(act) => {
      next_hand = hand.after_playing(act, luck.card(edit tx)) else never
      db.put_hand((key.0, game.current_seat()), Private(day.current().player.owner(), next_hand))
      game.perform(act, luck.arrivals(edit tx))
    }
    :pass_hat => game.pass_hat()
  }

  db.days.put(key, Day { ..day, game, turn_began: tx.now })
}

// Whether the saved day's latest turn is `move`, and comes after `earlier` others.
spec fn has_played(db: State, key: DayKey, earlier: Int, move: Move) -> Bool {
  saved = db.days.row(key) else return false
  latest = saved.game.turns.last() else return false
  saved.game.turns.size == earlier + 1 and match latest.outcome {
    :performed(act, _) => move == :perform(act)
    :collected(_) => move is :pass_hat
  }
}
