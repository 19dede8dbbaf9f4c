// A festival's places and winners, worked out by hand. These tests call the mutations with no
// server, so that they can set each day's pay.
import calls
import server/backend { Tx, fake_user }
import server/private_rows { Private }
import server/saved_state
import ../share/street { Act, Purse }
import ../share/turn { Move }
import ./corners
import ./days
import ./festivals
import ./game { Arrival, Game, Seats }
import ./hand { Hand }
import ./history
import ./lobby
import ./stand_in { play_out, play_when_due }
import ./state
import ./state_helpers { pier, pier_code, pier_with, state_with }
import ./board

const names: List<Text> = ["ann", "bo", "cy", "di", "ed"]

fn by(name: Str) -> Tx { saved_state.fake_tx(name, Moment.epoch()) }

// The first of `people` hosts, and days have 3 rounds.
fn state_with_a_festival(people: [Text] = names[..3]) -> State {
  var db = state_with(pier_with(people, length: :lunch_hour)), tx = by(people[0])
  for name in names { db.names.put(name, name) }
  _ = festivals.start(fake_user(people[0]), edit db, edit tx, pier)
  db
}

fn host(db: State) -> User { fake_user(db.corners.get(pier)?.host_id else never) }

fn start_next_day(edit db: State) {
  var tx = by(host(db).id)
  festivals.start_day(host(db), edit db, edit tx, pier, db.days_started(pier) + 1)
}

// Two music fans who have `coins` between them, and four magic fans.
fn line_worth(coins: Int) -> [Arrival; 6] {
  var line = [Arrival { favorite: :magic, purse: 1 }; 6]
  line[0] = Arrival { favorite: :music, purse: Purse(coins / 2) }
  line[1] = Arrival { favorite: :music, purse: Purse(coins - coins / 2) }
  line
}

// What each of two or three seats has to collect, for them to end up with `coins`.
fn hats_paying(coins: [Int]) -> List<Int> {
  for tried in 0..19.pow(coins.size) {
    hats = List.filled_by(coins.size, seat => tried / 19.pow(seat) % 19)
    paid =
      List.filled_by(coins.size, seat => (hats[seat] + 1) / 2 + hats[(seat + 1) % hats.size] / 2)
    if paid == coins and not hats.has(1) { return hats }
  }

  panic("no hats pay that")
}

fn game_paying(coins: [Int]) -> Game {
  hats = hats_paying(coins)
  collectors = [1, 0, 2][..coins.size].filter(seat => hats[seat] > 0)
  lines = collectors.map(seat => line_worth(hats[seat])) + [line_worth(2)]
  var game = Game(Seats(coins.size), 3, lines[0])
  for at, collector in collectors {
    while (game.current_seat() + 1) % coins.size != collector { game.perform(:juggling, lines[0]) }
    game.perform(:music, lines[at + 1])
    game.pass_hat()
  }

  while not game.is_over() { game.perform(:juggling, lines[0]) }
  game
}

// Each item is the coins that a day pays, in the order of the entrants' names.
fn pay(edit db: State, pays: [List<Int>]) {
  for coins in pays {
    if db.day_in_play(pier) is none { start_next_day(edit db) }
    day = db.day_in_play(pier) else never
    seated = day.seats.map(seat => seat.player.id())
    game = game_paying(seated.map(name => coins[seated.sorted().find(name) else never]))
    db.days.put((pier, db.days_started(pier)), Day { ..day, game })
  }
}

fn as_of_day(db: State, number: Int) -> Standings {
  board.show(host(db), db, pier, number).festival?.standings else panic("it's a single day")
}

// Each row has a place, a name, each day's coins, starred if it was won, and the total.
fn rows(standings: Standings) -> List<Text> {
  standings.entrants
    .map(entrant => {
      coins = entrant.days.map(day => "{day.coins}{if day.has_won { "*" } else { "" }}").join(" ")
      "{entrant.place} {entrant.name} {coins} = {entrant.total}{if entrant.has_won { " wins" } else { "" }}"
    })
    .sorted()
}

fn league(db: State) -> List<Text> {
  history.show(host(db), db, pier).records
    .map(it => "{it.name} {it.days} {it.wins} {it.coins} {it.festivals_won}")
}

test "the most coins wins a festival, and equal coins and days share a place" {
  var db = state_with_a_festival()
  expect rows(as_of_day(db, 1)) == ["1 ann 0 = 0", "1 bo 0 = 0", "1 cy 0 = 0"]
  pay(edit db, [[10, 14, 6], [12, 3, 9]])
  expect rows(as_of_day(db, 1)) == ["1 ann 10 12* = 22", "2 bo 14* 3 = 17", "3 cy 6 9 = 15"]
  expect lobby.show(host(db), db, pier).festival?.standings == as_of_day(db, 2)
  expect history.show(host(db), db, pier).festivals.is_empty()

  pay(edit db, [[8, 9, 11]])
  expect rows(as_of_day(db, 3))
    == ["1 ann 10 12* 8 = 30 wins", "2 bo 14* 3 9 = 26", "2 cy 6 9 11* = 26"]
  expect league(db).sorted() == ["ann 3 1 30 1", "bo 3 1 26 0", "cy 3 1 26 0"]
  expect lobby.show(host(db), db, pier).festival is none
  expect history.show(host(db), db, pier).festivals == [as_of_day(db, 1)]
}

fn refusals(db: State, name: Str, id: Text) -> List<Text> {
  var messages = List<Text>()
  _ = lobby.show(fake_user(name), db, id) catch calls.CallError(e) {
    messages.push("{e.kind.name} {e.message}")
  }

  _ = board.show(fake_user(name), db, id, 1) catch calls.CallError(e) {
    messages.push("{e.kind.name} {e.message}")
  }

  _ = history.show(fake_user(name), db, id) catch calls.CallError(e) {
    messages.push("{e.kind.name} {e.message}")
  }

  messages
}

test "an outsider who asks for the standings is answered as if there were no such corner" {
  db = state_with_a_festival()
  expect refusals(db, "di", pier).size == 3
    and refusals(db, "di", pier) == refusals(db, "di", "quay")
}

test "days won settle a tie in coins, and otherwise the festival is shared" {
  var db = state_with_a_festival(), other = state_with_a_festival(["di", "ed"])
  pay(edit db, [[12, 10, 6], [9, 8, 5], [4, 7, 5]])
  expect rows(as_of_day(db, 3))
    == ["1 ann 12* 9* 4 = 25 wins", "2 bo 10 8 7* = 25", "3 cy 6 5 5 = 16"]

  pay(edit other, [[8, 7], [7, 8]])
  expect rows(as_of_day(other, 2)) == ["1 di 8* 7 = 15 wins", "1 ed 7 8* = 15 wins"]
  expect league(other).sorted() == ["di 2 1 15 1", "ed 2 1 15 1"]
}

test "coins count for more than days in a festival, though not in the league" {
  var db = state_with_a_festival()
  corners.leave(fake_user("cy"), edit db, pier)
  pay(edit db, [[5, 4, 3], [5, 4, 3], [2, 8, 10]])
  expect rows(as_of_day(db, 3))
    == ["1 cy 3 3 10* = 16 wins", "2 bo 4 4 8 = 16", "3 ann 5* 5* 2 = 12"]
  expect league(db) == ["ann 3 2 12 0", "cy 3 1 16 1", "bo 3 0 16 0"]
}

fn move(edit db: State, chosen: Move) {
  day = db.day_in_play(pier) else never
  name = day.current().player.id()
  var tx = by(name)
  days.take_turn(fake_user(name), edit db, edit tx, pier, 2, day.game.turns.size, chosen)
}

// Gives day 2 a line whose music fans have 9 coins, and Cy the only music cards.
fn stack_the_deck(edit db: State) {
  day = db.day_in_play(pier) else never
  db.days.put((pier, 2), Day { ..day, game: Game(3, 3, line_worth(9)) })
  for at, seat in day.seats {
    act = if seat.player == :person("cy") { Act.music } else { :juggling }
    db.put_hand((pier, at), Private(seat.player.id(), Hand { cards: [act; 3] }))
  }
}

test "an entrant who has left keeps earning, and has their seat back when they rejoin" {
  var db = state_with_a_festival(), tx = by("ann")
  (ann, cy) = (fake_user("ann"), fake_user("cy"))
  pay(edit db, [[10, 14, 6]])
  corners.leave(cy, edit db, pier)
  _ = corners.join(fake_user("di"), edit db, pier_code)
  expect as_of_day(db, 1).entrants.all(it => it.has_left == (it.name == "cy"))

  start_next_day(edit db)
  stack_the_deck(edit db)
  while db.day_in_play(pier)?.is_turn_of("cy") == false { move(edit db, :perform(:juggling)) }
  expect db.day_in_play(pier)?.due() == Moment.epoch() + 3s
  play_when_due(edit db, pier)
  move(edit db, :pass_hat)
  expect rows(as_of_day(db, 2)).any(row => row.ends_with(" cy 6 4 = 10"))
  expect as_of_day(db, 2).entrants.all(it => not it.days[1].has_won)

  _ = corners.join(cy, edit db, pier_code)
  back = board.show(cy, db, pier, 2)
  seat = back.my_seat else never
  expect back.my_cards[..2] == [:music, :music]
  expect back.buskers[seat].is_on_break and not back.buskers[seat].has_left
  expect not as_of_day(db, 2).entrants.any(it => it.has_left)

  play_out(edit db, pier)
  start_next_day(edit db)
  expect board.show(ann, db, pier, 3).buskers.map(it => (it.name, it.is_on_break)).sorted()
    == [("ann", false), ("bo", false), ("cy", false)]
  play_out(edit db, pier)
  number = days.start(ann, edit db, edit tx, pier)
  single = board.show(ann, db, pier, number)
  expect single.buskers.map(it => it.name).sorted() == names[..4] and single.festival is none
}

test "a festival that's called off has no winner, and stays as it was through the next" {
  var db = state_with_a_festival(), tx = by("ann")
  ann = fake_user("ann")
  pay(edit db, [[10, 14, 6], [12, 3, 9]])
  festivals.call_off(ann, edit db, pier, 1)
  [called_off] = history.show(ann, db, pier).festivals else never
  expect called_off.stage is :called_off
  expect rows(called_off) == ["1 ann 10 12* = 22", "2 bo 14* 3 = 17", "3 cy 6 9 = 15"]
  expect league(db) == ["ann 2 1 22 0", "bo 2 1 17 0", "cy 2 0 15 0"]

  corners.remove_person(ann, edit db, edit tx, pier, "bo")
  _ = festivals.start(ann, edit db, edit tx, pier)
  expect rows(as_of_day(db, 3)) == ["1 ann 0 = 0", "1 cy 0 = 0"]
  pay(edit db, [[3, 4], [5, 5]])
  expect rows(as_of_day(db, 3)) == ["1 cy 4* 5* = 9 wins", "2 ann 3 5* = 8"]
  expect history.show(ann, db, pier).festivals == [as_of_day(db, 4), called_off]
}

test "nobody wins a festival in which no coin is taken" {
  var db = state_with_a_festival()
  pay(edit db, [[0, 0, 0], [0, 0, 0], [0, 0, 0]])
  expect as_of_day(db, 3).stage is :played_out
  expect rows(as_of_day(db, 3)) == ["1 ann 0 0 0 = 0", "1 bo 0 0 0 = 0", "1 cy 0 0 0 = 0"]
  expect league(db).sorted() == ["ann 3 0 0 0", "bo 3 0 0 0", "cy 3 0 0 0"]
}
