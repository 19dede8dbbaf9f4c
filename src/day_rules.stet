// How a saved day may change. `State.rules` holds every change to these, whichever mutation or job
// made it. game.stet proves that the coins agree with the turns that a game records.
import server/private_rows
import server/saved_state { Tx }
import ../share/street
import ./day { Day, Seat }
import ./game { Game }
import ./hand { Hand, keeps_the_other_cards }
import ./state { Corner, State }

// The `user_id` of a change that the server's own job makes.
pub const the_server = ""

// Each rule's words, and the function below that tests it.
pub fn enforce(before: State, after: State, edit tx: Tx) {
  // Starting a day
  only_the_host_starts_it = tx.keeps_rule(
    "only the host starts a day, and it's kept as long as its corner",
    host_starts(before, after, tx.user_id, tx.now),
  )
  proved require only_the_host_starts_it

  everyone_is_seated_and_dealt = tx.keeps_rule(
    "a new day seats each of its buskers, with a hand of their own",
    seats_and_deals(before, after),
  )
  proved require everyone_is_seated_and_dealt

  the_absent_start_on_a_break = tx.keeps_rule(
    "a day starts with a break for just those who have left or are sitting out",
    starts_breaks_for_the_absent(before, after),
  )
  proved require the_absent_start_on_a_break

  // Playing it
  moves_are_in_turn = tx.keeps_rule(
    "only the current busker moves, or the server once it's due",
    moves_in_turn(before, after, tx.user_id, tx.now),
  )
  proved require moves_are_in_turn

  hats_are_their_own =
    tx.keeps_rule("nobody passes your hat for you", passes_own_hat(before, after, tx.user_id))
  proved require hats_are_their_own

  payments_stand =
    tx.keeps_rule("nobody pays twice, and nobody loses coins", keeps_payments(before, after))
  proved require payments_stand

  terms_are_fixed = tx.keeps_rule(
    "a day keeps its length and its buskers, and is fixed once it's over",
    keeps_terms(before, after),
  )
  proved require terms_are_fixed

  breaks_are_a_choice = tx.keeps_rule(
    "a break is its busker's choice, unless they've run out of time",
    takes_own_breaks(before, after, tx.user_id, tx.now),
  )
  proved require breaks_are_a_choice

  leavers_are_shut_out = tx.keeps_rule(
    "only the server and the people on a corner can change its days",
    shuts_out_leavers(before, after, tx.user_id),
  )
  proved require leavers_are_shut_out

  moves_match_their_record = tx.keeps_rule(
    "a move does just what its record says, and leaves the earlier ones alone",
    follows_the_record(before, after),
  )
  proved require moves_match_their_record

  // The hands
  hands_change_in_turn = tx.keeps_rule(
    "during a day, a hand changes only with its own move",
    changes_hands_in_turn(before, after, tx.user_id, tx.now),
  )
  proved require hands_change_in_turn

  acts_come_from_the_hand = tx.keeps_rule(
    "an act is a card from its busker's hand, and they keep their other cards",
    plays_from_the_hand(before, after),
  )
  proved require acts_come_from_the_hand
}

// festival_rules.stet gives the length, the pace and the seats of a festival's day.
fn host_starts(before: State, after: State, user_id: Str, time: Moment) -> Bool {
  after.days.all_changes(before.days, ((corner_id, number), was, now) => {
    day = now else return not after.corners.has(corner_id)
    if was is not none { return true }
    before.corners.get(corner_id) is some(corner)
      and corner.host_id == user_id
      and before.day_in_play(corner_id) is none
      and number == before.days_started(corner_id) + 1
      and (after.festival_under_way(corner_id) is not none
        or (day.game.rounds == corner.length.rounds and day.pace == corner.pace))
      and day.game.turns.is_empty()
      and day.turn_began == time
  })
}

fn seats_and_deals(before: State, after: State) -> Bool {
  after.days.all_changes(before.days, ((corner_id, _), was, now) => {
    (none, some(day)) = (was, now) else return true
    corner = after.corners.get(corner_id) else return false
    (after.festival_under_way(corner_id) is not none or seats_the_line_up(day, corner))
      and is_dealt(after, corner_id, day.seats)
  })
}

pub fn is_dealt(db: State, corner_id: Str, seats: [Seat]) -> Bool {
  every at, seat in seats { db.hands().get((corner_id, at))?.owner == seat.player.id() }
}

// Nobody is on a corner twice, so with a seat for each who is dealt in, nobody has two.
fn seats_the_line_up(day: Day, corner: Corner) -> Bool {
  day.seats.size == corner.line_up_size()
    and corner.people.all(
      id => day.seats.any(seat => seat.player == :person(id)) != corner.sitting_out.has(id)
    )
    and corner.house.all(busker => day.seats.any(seat => seat.player == :house(busker)))
    and day.seats.all(seat => corner.has(seat.player))
}

// A turn's clock starts at the move before it, and nothing else resets it.
fn moves_in_turn(before: State, after: State, user_id: Str, time: Moment) -> Bool {
  all_edits(before, after, (was, now) => {
    if now.game == was.game { return now.turn_began == was.turn_began }
    is_one_move = not was.game.is_over() and now.game.turns.size == was.game.turns.size + 1
    is_one_move and may_move(was, user_id, time) and now.turn_began == time
  })
}

// Without this, a change could swap a day's game for any other that's one turn longer.
fn follows_the_record(before: State, after: State) -> Bool {
  all_edits(before, after, (was, now) => now.game == was.game or is_one_turn_on(was.game, now.game))
}

fn is_one_turn_on(was: Game, now: Game) -> Bool {
  turn = now.turns.last() else return false
  if now.turns[..now.turns.size - 1] != was.turns { return false }
  match turn.outcome {
    :performed(act, effect) => effect == street.effect_of(act, was.people)
      and now.people.size >= was.people.size
      and (every i, person in was.people { now.people[i] == person.after_act(act) })
      and (every i in was.people.size..now.people.size { now.people[i].place is :in_line })
    :collected(hat) => hat.crowd.coins > 0
      and hat.crowd.coins == street.coins_in_ring(was.people)
      and hat.crowd.people == was.people.count(person => person.place is :in_ring(_))
      and hat.partner == was.partner_of(turn.seat)
      and now.people == was.people.map(person => person.after_hat())
  }
}

// A break cuts a turn to three seconds, so whoever could give someone one could take their turns.
// Your own move ends your break, and the server's move for you begins one.
fn takes_own_breaks(before: State, after: State, user_id: Str, time: Moment) -> Bool {
  all_edits(before, after, (was, now) => {
    now.seats.size == was.seats.size and every at, seat in was.seats {
      is_on_break = now.seats[at].is_on_break
      has_moved = now.game != was.game and at == was.game.current_seat()
      match seat.player {
        :person(_) if has_moved and is_on_break => user_id == the_server and was.is_overdue(time)
        :person(id) if has_moved => id == user_id
        :person(id) if id == user_id => true
        else => is_on_break == seat.is_on_break
      }
    }
  })
}

// Only a festival's day can seat someone who has left or is sitting out.
fn starts_breaks_for_the_absent(before: State, after: State) -> Bool {
  after.days.all_changes(before.days, ((corner_id, _), was, now) => {
    (none, some(day)) = (was, now) else return true
    after.corners.get(corner_id) is some(corner)
      and only_the_absent_are_on_a_break(day.seats, corner)
  })
}

pub fn only_the_absent_are_on_a_break(seats: [Seat], corner: Corner) -> Bool {
  seats.all(seat => {
    is_sitting_out = seat.player is :person(id) and corner.sitting_out.has(id)
    seat.is_on_break == (is_sitting_out or not corner.has(seat.player))
  })
}

// Someone who has left still has a seat, which the rules above would let them use.
fn shuts_out_leavers(before: State, after: State, user_id: Str) -> Bool {
  after.days.all_changes(before.days, ((corner_id, _), _, _) => {
    user_id == the_server or before.corners.get(corner_id)?.people.has(user_id) == true
  })
}

fn passes_own_hat(before: State, after: State, user_id: Str) -> Bool {
  all_edits(before, after, (was, now) => {
    now.game.coins == was.game.coins
      or was.is_turn_of(user_id)
      or (user_id == the_server and was.current().player is :house(_))
  })
}

// A Game's coins add up to the purses of those who have paid, so this means that nobody pays twice.
fn keeps_payments(before: State, after: State) -> Bool {
  all_edits(before, after, (was, now) => {
    (people, coins) = (now.game.people, now.game.coins)
    people.size >= was.game.people.size
      and coins.size == was.game.coins.size
      and (every i, person in was.game.people { person.place is not :paid or people[i] == person })
      and (every seat, had in was.game.coins { coins[seat] >= had })
  })
}

fn keeps_terms(before: State, after: State) -> Bool {
  all_edits(before, after, (was, now) => {
    if was.game.is_over() { return now == was }
    now.game.rounds == was.game.rounds
      and now.pace == was.pace
      and now.seats.size == was.seats.size
      and every i, seat in was.seats { now.seats[i].player == seat.player }
  })
}

fn changes_hands_in_turn(before: State, after: State, user_id: Str, time: Moment) -> Bool {
  after.hands().all_changes(before.hands(), ((corner_id, seat), was, now) => {
    day = before.day_in_play(corner_id) else return true
    if not after.corners.has(corner_id) { return true }
    seat == day.game.current_seat()
      and now?.owner == was?.owner
      and may_move(day, user_id, time)
      and after.days.get((corner_id, before.days_started(corner_id))) is some(moved)
      and moved.game != day.game
  })
}

fn plays_from_the_hand(before: State, after: State) -> Bool {
  after.days.all_changes(before.days, ((corner_id, _), old_day, new_day) => {
    (some(was), some(now)) = (old_day, new_day) else return true
    if now.game == was.game { return true }
    held = current_hand(before, corner_id, was) else return false
    kept = current_hand(after, corner_id, was) else return false
    some(:performed(act, _)) = now.game.turns.last()?.outcome else return kept == held
    held.cards.has(act) and keeps_the_other_cards(held, kept, act)
  })
}

// Returns none unless the current seat's hand is its player's own.
pub fn current_hand(db: State, corner_id: Str, day: Day) -> Hand? {
  stored = try db.hands().get((corner_id, day.game.current_seat()))
  try stored.read(private_rows.read_as(day.current().player.id()))
}

fn may_move(day: Day, user_id: Str, time: Moment) -> Bool {
  day.is_turn_of(user_id) or (user_id == the_server and day.is_overdue(time))
}

// Tests each day that a change has edited, as it was and as it is now.
fn all_edits(before: State, after: State, rule: fn(Day, Day) -> Bool) -> Bool {
  after.days.all_changes(before.days, (_, old_day, new_day) => {
    (some(was), some(now)) = (old_day, new_day) else return true
    rule(was, now)
  })
}
