// Making a move, whether a busker chose it or the server did.
import server/backend { Tx, User }
import server/private_rows { Private }
import ../share/street
import ../share/turn { Move }
import ./day { Day, DayKey }
import ./day_rules
import ./game { Game }
import ./hand { Hand, keeps_the_other_cards }
import ./luck
import ./state { State }

pub spec fn is_fair(db: State, user: User, key: DayKey, turn: Int, move: Move) -> Bool {
  (some(corner), some(day)) = (db.corners.row(key.0), db.days.row(key)) else return false
  corner.people.has(user.id)
    and day.is_turn_of(user.id)
    and day.game.turns.size == turn
    and match move {
      :perform(act) => day_rules.current_hand(db, key.0, day) is some(hand) and hand.cards.has(act)
      :pass_hat => street.coins_in_ring(day.game.people) > 0
    }
}

// Says why the current busker can't make `move`, or returns none if they can.
pub fn refusal(move: Move, hand: Hand, game: Game) -> Str? {
  match move {
    :perform(act) if not hand.cards.has(act) => "You don't have that card."
    :pass_hat if street.coins_in_ring(game.people) == 0 =>
      "There's nobody in the ring to pay. Play a card to draw a crowd."
    else => none
  }
}

// Makes the current seat's move, and saves the day.
pub fn make_move(edit db: State, edit tx: Tx, key: DayKey, take day: Day, hand: Hand, move: Move) {
  require key.1 == db.days_started(key.0)  // The hands are the latest day's.
  proved require day_rules.current_hand(db, key.0, day) == hand
  proved require match move {
    :perform(act) => hand.cards.has(act)
    :pass_hat => street.coins_in_ring(day.game.people) > 0
  }

  claim match move {
    :perform(act) => day_rules.current_hand(db, key.0, old day) is some(next)
      and keeps_the_other_cards(hand, next, act)
    :pass_hat => identical(db.hands(), old db.hands())
  }

  claim db.days.differs_only_at(old db.days, key)
  claim db.days.row(key) is some(saved)
    and identical(saved.seats, old day.seats)
    and saved.pace == old day.pace
    and saved.game.rounds == old day.game.rounds
    and saved.turn_began == tx.now
  claim has_played(db, key, old day.game.turns.size, move)

  var game = day.game
  match move {
    :perform(act) => {
      next_hand = hand.after_playing(act, luck.card(edit tx)) else never
      db.put_hand((key.0, game.current_seat()), Private(day.current().player.id(), next_hand))
      game.perform(act, luck.arrivals(edit tx))
    }
    :pass_hat => game.pass_hat()
  }

  db.days.put(key, Day { ..day, game, turn_began: tx.now })
}

// Whether the saved day's latest turn is `move`, and comes after `earlier` others.
pub spec fn has_played(db: State, key: DayKey, earlier: Int, move: Move) -> Bool {
  saved = db.days.row(key) else return false
  latest = saved.game.turns.last() else return false
  saved.game.turns.size == earlier + 1 and match latest.outcome {
    :performed(act, _) => move == :perform(act)
    :collected(_) => move is :pass_hat
  }
}
