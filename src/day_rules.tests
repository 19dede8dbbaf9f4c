// These tests break each rule about a day on purpose, since no mutation does.
import server/private_rows { Private }
import ../share/street { Act }
import ./day { DayKey, Player, Seat }
import ./game { Arrival, Game, Seats, magic_fans, played }
import ./hand { Hand }
import ./state { Corner }
import ./state_helpers { anns_corner, broken, pier, state_with }

const first_day: DayKey = (pier, 1)

// The seats are Ann's, Bo's and Penny Pip's, and each turn may take five minutes.
fn day_of(game: Game) -> Day {
  seats: List<Seat> = [
    Seat { player: :person("ann") },
    Seat { player: :person("bo") },
    Seat { player: :house(:pip) },
  ]
  Day { seats, pace: :easy, game, turn_began: Moment.epoch() }
}

fn collected(acts: [Act]) -> Game {
  var game = played(acts)
  game.pass_hat()
  game
}

fn hand_of(owner: Str, cards: [Act; 3] = [:juggling, :music, :magic]) -> Private<Hand> {
  Private(owner, Hand { cards })
}

fn with_a_break(take day: Day, seat: Int) -> Day {
  day.seats[seat].is_on_break = true
  day
}

// Ann's corner, whose first day has `game`.
fn state_of(game: Game?) -> State {
  var before = state_with(anns_corner())
  if game is some(so_far) { before.days.put(first_day, day_of(so_far)) }
  for seat, owner in ["ann", "bo", "house pip"] { before.put_hand((pier, seat), hand_of(owner)) }

  before
}

fn broken_by_move(was: Game, now: Game, user_id: Str, after_waiting: Duration = 0s) -> Text? {
  var moved = Day { ..day_of(now), turn_began: Moment.epoch() + after_waiting }
  seat = was.current_seat()
  moved.seats[seat].is_on_break = user_id == "" and moved.seats[seat].player is :person(_)
  broken(state_of(was), user_id, after_waiting, db => db.days.put(first_day, moved))
}

test "only the current busker moves, or the server once it's due" {
  rule = "only the current busker moves, or the server once it's due"
  (was, now) = (played([:music]), played([:music, :magic]))
  expect broken_by_move(was, now, "bo") is none
  expect broken_by_move(was, now, "", after_waiting: 5m) is none
  expect broken_by_move(was, now, "", after_waiting: 299s) == rule
  expect broken_by_move(was, now, each("ann", "cy"), after_waiting: each(0s, 1h)) == rule
  expect broken_by_move(was, collected([:music]), "ann") == rule
  expect broken_by_move(was, played([:music, :magic, :magic]), "bo") == rule

  // The next busker's clock has to start at this move, and nobody can wind their own back.
  expect broken(state_of(was), "bo", 1m, db => db.days.put(first_day, day_of(now))) == rule
  wound_back = Day { ..day_of(was), turn_began: Moment.epoch() + 1m }
  expect broken(state_of(was), "bo", 1m, db => db.days.put(first_day, wound_back)) == rule
}

test "nobody passes your hat for you" {
  expect broken_by_move(played([:music]), collected([:music]), "bo") is none
  expect broken_by_move(played([:music]), collected([:music]), "", after_waiting: 1h)
    == "nobody passes your hat for you"
  expect broken_by_move(
    played([:music, :magic]),
    collected([:music, :magic]),
    "",
    after_waiting: 3s,
  ) is none
}

test "a crowd that has paid can't be put back in the ring, or swapped for a richer one" {
  rule = "nobody pays twice, and nobody loses coins"
  expect broken_by_move(
    collected([:music]),
    played([:music, :music, :magic]),
    "",
    after_waiting: 3s,
  ) == rule

  var richer = collected([:juggling])
  richer.pass_hat()
  expect broken_by_move(collected([:music]), richer, "", after_waiting: 3s) == rule
}

test "a day keeps its length and its buskers, and is fixed once it's over" {
  rule = "a day keeps its length and its buskers, and is fixed once it's over"
  expect broken_by_move(played([]), played([:music], rounds: 4), "ann") == rule

  var day = day_of(played([]))
  day.seats.swap(0, 1)
  expect broken(state_of(played([])), "ann", db => db.days.put(first_day, day)) == rule

  finished = played([:music; 9])
  altered = Day { ..day_of(finished), pace: :brisk }
  expect broken(state_of(finished), "ann", db => db.days.put(first_day, altered)) == rule

  late_break = with_a_break(day_of(finished), 0)
  expect broken(state_of(finished), "ann", db => db.days.put(first_day, late_break)) == rule
}

test "only the host starts a day, and it's kept as long as its corner" {
  rule = "only the host starts a day, and it's kept as long as its corner"
  fresh = day_of(played([]))
  expect broken(state_of(none), "ann", db => db.days.put(first_day, fresh)) is none
  expect broken(state_of(none), "bo", db => db.days.put(first_day, fresh)) == rule
  expect broken(
    state_of(none),
    "ann",
    db => db.days.put(first_day, day_of(each(played([], rounds: 4), collected([:music])))),
  ) == rule
  hurried = Day { ..fresh, pace: :brisk }
  expect broken(state_of(none), "ann", db => db.days.put(first_day, hurried)) == rule
  expect broken(state_of(played([])), "ann", db => db.days.put((pier, 2), fresh)) == rule
  finished = played([:music; 9])
  expect broken(state_of(finished), "ann", db => db.days.put((pier, 2), fresh)) is none
  expect broken(state_of(finished), "ann", db => db.days.put((pier, each(0, 3)), fresh)) == rule
  expect broken(state_of(played([])), "ann", db => db.days.remove(first_day)) == rule
}

// Ann makes the first move, which leaves her seat with `hand`.
fn move_first(edit db: State, now: Game, hand: Private<Hand>) {
  db.days.put(first_day, day_of(now))
  db.put_hand((pier, 0), hand)
}

test "during a day, a hand changes only with its own move" {
  rule = "during a day, a hand changes only with its own move"
  (was, now, next_cards) = (played([]), played([:music]), [Act.juggling, :magic, :magic])
  expect broken(
    state_of(was),
    "ann",
    db => move_first(edit db, now, hand_of("ann", cards: next_cards)),
  ) is none
  expect broken(
    state_of(was),
    "ann",
    db => move_first(edit db, now, hand_of("bo", cards: next_cards)),
  ) == rule
  expect broken(state_of(was), "ann", db => {
    move_first(edit db, now, hand_of("ann", cards: next_cards))
    db.put_hand((pier, 1), hand_of("bo", cards: next_cards))
  }) == rule

  // With no move, not even the current busker can change their cards.
  for seat, owner in ["ann", "bo"] {
    redrawn = hand_of(owner, cards: next_cards)
    expect broken(state_of(was), each("ann", "bo", ""), db => db.put_hand((pier, seat), redrawn))
      == rule
  }
}

test "an act is a card from its busker's hand, and they keep their other cards" {
  rule = "an act is a card from its busker's hand, and they keep their other cards"
  (was, now) = (played([]), played([:music]))
  other_card_gone = hand_of("ann", cards: [:music, :magic, :magic])
  expect broken(state_of(was), "ann", db => move_first(edit db, now, other_card_gone)) == rule

  var unfit = state_of(was)
  unfit.put_hand((pier, 0), each(hand_of("ann", cards: [:magic; 3]), hand_of("bo")))
  expect broken(unfit, "ann", db => db.days.put(first_day, day_of(now))) == rule

  // Passing the hat draws no card.
  expect broken(state_of(now), "bo", db => {
    db.days.put(first_day, day_of(collected([:music])))
    db.put_hand((pier, 1), hand_of("bo", cards: [:juggling, :music, :music]))
  }) == rule
}

test "a break is its busker's choice, unless they've run out of time" {
  rule = "a break is its busker's choice, unless they've run out of time"
  (game, fresh) = (played([]), day_of(played([])))
  expect broken(state_of(game), "bo", db => db.days.put(first_day, with_a_break(fresh, 1))) is none
  for seat in 0..3 {
    someone_else = each("cy", "", if seat == 0 { "bo" } else { "ann" })
    expect broken(
      state_of(game),
      someone_else,
      1h,
      db => db.days.put(first_day, with_a_break(fresh, seat)),
    ) == rule
  }

  expect broken(state_of(none), "ann", db => db.days.put(first_day, with_a_break(fresh, 1)))
    == "a day starts with a break for just those who have left or are sitting out"

  // Only Bo can end Bo's break.
  var on_break = state_of(game)
  on_break.days.put(first_day, with_a_break(fresh, 1))
  expect broken(on_break, "bo", db => db.days.put(first_day, fresh)) is none
  expect broken(on_break, each("ann", ""), 1h, db => db.days.put(first_day, fresh)) == rule

  // Ann's own move ends her break, and the server's move for her begins one, for her alone.
  moved = Day { ..day_of(played([:music])), turn_began: Moment.epoch() + 5m }
  expect broken(state_of(game), "ann", 5m, db => db.days.put(first_day, with_a_break(moved, 0)))
    == rule
  expect broken(state_of(game), "", 5m, db => db.days.put(first_day, with_a_break(moved, 0)))
    is none
  expect broken(state_of(game), "", 5m, db => db.days.put(first_day, moved)) == rule
  expect broken(
    state_of(game),
    "",
    5m,
    db => db.days.put(first_day, with_a_break(with_a_break(moved, 0), 1)),
  ) == rule
}

// Starts the first day with these players, and deals each of them a hand.
fn seat_all(edit db: State, players: [Player]) {
  seats = players.map(player => Seat { player })
  game = played([], seats: Seats(seats.size))
  db.days.put(first_day, Day { seats, pace: :easy, game, turn_began: Moment.epoch() })
  for at, player in players { db.put_hand((pier, at), hand_of(player.id())) }
}

test "a new day seats each of its buskers, with a hand of their own" {
  rule = "a new day seats each of its buskers, with a hand of their own"
  (ann, bo, pip) = (Player.person("ann"), Player.person("bo"), Player.house(:pip))
  expect broken(state_of(none), "ann", db => seat_all(edit db, [pip, bo, ann])) is none
  wrong_seats: List<List<Player>> = [
    [ann, bo],
    [ann, ann, pip],
    [ann, bo, bo],
    [ann, bo, pip, ann],
    [ann, :person("cy"), pip],
    [ann, bo, :house(:zora)],
  ]

  for players in wrong_seats {
    expect broken(state_of(none), "ann", db => seat_all(edit db, players)) == rule
  }

  expect broken(state_of(none), "ann", db => {
    seat_all(edit db, [ann, bo, pip])
    db.put_hand((pier, each(1, 2)), hand_of("ann"))
  }) == rule

  expect broken(state_of(none), "ann", db => {
    seat_all(edit db, [ann, bo, pip])
    db.remove_hands(pier)
    for at, owner in ["ann", "bo"] { db.put_hand((pier, at), hand_of(owner)) }
  }) == rule
}

test "a single day has no seat for someone who is sitting out" {
  (ann, bo, pip) = (Player.person("ann"), Player.person("bo"), Player.house(:pip))
  var before = state_of(none)
  before.corners.put(pier, Corner { ..anns_corner(), sitting_out: ["bo"] })
  expect broken(before, "ann", db => seat_all(edit db, [pip, ann])) is none
  wrong_seats: List<List<Player>> = [[ann, bo, pip], [ann, bo], [bo, pip], [ann, pip, ann]]
  for players in wrong_seats {
    expect broken(before, "ann", db => seat_all(edit db, players))
      == "a new day seats each of its buskers, with a hand of their own"
  }
}

test "nobody is removed while they're playing" {
  rule = "nobody is removed while they're playing"
  smaller = each(
    Corner { ..anns_corner(), people: ["ann"], code: "ANOTHERCODE2" },
    Corner { ..anns_corner(), house: [] },
  )
  expect broken(state_of(played([])), "ann", db => db.corners.put(pier, smaller)) == rule
  expect broken(state_of(played([:music; 9])), "ann", db => db.corners.put(pier, smaller)) is none
  expect broken(state_of(played([])), "ann", db => {
    db.corners.remove(pier)
    db.days.remove(first_day)
    db.remove_hands(pier)
  }) == rule
}

test "someone who leaves goes on a break, and the game is as they left it" {
  rule = "someone who leaves goes on a break, and the game is as they left it"
  (seat, user_id, smaller, game, one_turn_on) = each(
    (
      0,
      "ann",
      Corner { ..anns_corner(), people: ["bo"], host_id: "bo" },
      played([]),
      played([:music]),
    ),
    (1, "bo", Corner { ..anns_corner(), people: ["ann"] }, played([:music]), collected([:music])),
  )

  days = [with_a_break(day_of(game), seat), day_of(game), day_of(one_turn_on)]
  expect days.map(
    day => broken(state_of(game), user_id, db => {
      db.corners.put(pier, smaller)
      db.days.put(first_day, day)
    }) else ""
  ) == ["", rule, rule]

  expect broken(state_of(played([:music; 9])), user_id, db => db.corners.put(pier, smaller)) is none
}

test "only the server and the people on a corner can change its days" {
  rule = "only the server and the people on a corner can change its days"
  var without_bo = state_of(none)
  without_bo.corners.put(pier, Corner { ..anns_corner(), people: ["ann"] })
  without_bo.days.put(first_day, with_a_break(day_of(played([:music])), 1))
  for game in [played([:music]), played([:music, :magic]), collected([:music])] {
    expect broken(without_bo, "bo", db => db.days.put(first_day, day_of(game))) == rule
  }
}

test "a move does just what its record says, and leaves the earlier ones alone" {
  rule = "a move does just what its record says, and leaves the earlier ones alone"
  expect broken_by_move(played([:music]), played([:juggling, :magic]), "bo") == rule
  expect broken_by_move(played([:music]), collected([:juggling]), "bo") == rule
  expect broken_by_move(played([]), collected([]), "ann") == rule  // The ring is empty.

  // These have the same turns so far, but other people have slipped into the line.
  var richer = played([])
  richer.perform(:music, [Arrival { favorite: :magic, purse: 9 }; 6])
  if each(true, false) { richer.perform(:juggling, magic_fans) } else { richer.pass_hat() }
  expect broken_by_move(played([:music]), richer, "bo") == rule
}
