import server/backend { fake_user }
import server/saved_state
import server/scenarios
import ./access
import ./board
import ./days
import ./festivals
import ./main { play }
import ./scene_helpers { gathered }
import ./stand_in
import ./state { State }
import ./state_helpers { pier, pier_with, state_with }

// Each act is expected on 40 cards and 80 coats, so the limits are five deviations below that.
test "over many deals, every act and every order of play comes up" with scenarios {
  set_time_limit(2m)
  play(() => {
    (id, people) = gathered(["ann", "bo"], length: :lunch_hour)
    var cards = List<Act>(), favorites = List<Act>(), host_seats = List<Int?>()
    for _ in 0..40 {
      number = people[0].send(Server.days.start(id))
      dealt = people[0].send(Server.board.show(id, number))
      cards += dealt.my_cards
      favorites += dealt.onlookers.map(onlooker => onlooker.person.favorite)
      host_seats.push(dealt.my_seat)
      for person in people { person.send(Server.stand_in.set_on_break(id, number, true)) }
      scenarios.wait(20s)
    }

    for act in Act.all {
      expect cards.count(card => card == act) >= 15
        and favorites.count(favorite => favorite == act) >= 40
    }

    expect host_seats.has(0) and host_seats.has(1)
  })
}

// Whether about `wanted` in every `of` of the items pass. A fair draw is more than five deviations
// out less than once in a million times.
fn has_odds<T>(items: [T], wanted: Int, of: Int, passes: fn(T) -> Bool) -> Bool {
  chance = F64(wanted) / F64(of)
  mean = F64(items.size) * chance
  (F64(items.count(passes)) - mean).abs() <= 5.0 * (mean * (1.0 - chance)).sqrt()
}

fn expect_even_acts(acts: [Act]) {
  for act in Act.all { expect has_odds(acts, 1, 3, it => it == act) }
}

// Each act is as likely as any other, whatever the one that it's paired with.
fn expect_unrelated(pairs: [(Act, Act)]) {
  for first in Act.all {
    for second in Act.all { expect has_odds(pairs, 1, 9, it => it == (first, second)) }
  }
}

fn expect_usual_purses(drawn: [Purse]) {
  for (coins, in_sixteen) in [
    (1, 2), (2, 4), (3, 4), (4, 2), (5, 2), (6, 1), (7, 0), (8, 0), (9, 1),
  ] {
    expect has_odds(drawn, in_sixteen, 16, purse => purse == coins)
  }
}

test "a passerby likes any act, and has 1 to 6 coins, or 9 once in sixteen" {
  var tx = saved_state.fake_tx("ann", Moment.epoch()), lines = List<[Arrival; line_length]>()
  for _ in 0..2_000 { lines.push(arrivals(edit tx)) }
  for place in 0..line_length {
    expect_usual_purses(lines.map(line => line[place].purse))
    expect_unrelated(lines.map(line => (line[place].favorite, line[(place + 1) % 6].favorite)))
  }
}

test "an invitation's code has 12 characters, and each may be any of 31" {
  var tx = saved_state.fake_tx("ann", Moment.epoch()), codes = List<Text>()
  for _ in 0..2_000 { codes.push(invitation_code(edit tx)) }
  expect codes.all(code => code.size == 12) and Set.of(codes).size == codes.size
  for place in 0..12 {
    expect Set.of(codes.map(code => code[place])) == Set.of("ABCDEFGHJKMNPQRSTUVWXYZ23456789".bytes)
  }
}

// ## In play
// These call the mutations with no server, so that they can afford enough days to judge the odds.

fn new_day(edit tx: Tx) -> State {
  var db = state_with(pier_with(["ann", "bo", "cy"]))
  _ = days.start(fake_user("ann"), edit db, edit tx, pier)
  db
}

fn seen_by(db: State, name: Str) -> board.Board { board.show(fake_user(name), db, pier, 1) }

test "any order of play is as likely as another, and a card says nothing about any other" {
  var tx = saved_state.fake_tx("ann", Moment.epoch()), deals = List<List<board.Board>>()
  for _ in 0..600 {
    db = new_day(edit tx)
    deals.push(["ann", "bo"].map(name => seen_by(db, name)))
  }

  for (anns, bos) in [(0, 1), (0, 2), (1, 0), (1, 2), (2, 0), (2, 1)] {
    expect has_odds(deals, 1, 6, deal => deal[0].my_seat == anns and deal[1].my_seat == bos)
  }

  for at in 0..3 {
    expect_unrelated(deals.map(deal => (deal[0].my_cards[at], deal[0].my_cards[(at + 1) % 3])))
    expect_unrelated(deals.map(deal => (deal[0].my_cards[at], deal[1].my_cards[at])))
    expect_unrelated(
      deals.map(deal => (deal[0].my_cards[at], deal[0].onlookers[at].person.favorite))
    )
  }

  expect_usual_purses(deals.flat_map(deal => deal[0].onlookers.map(it => it.person.purse)))
}

test "each entrant has the same chance of any place on a festival's first day" {
  var tx = saved_state.fake_tx("ann", Moment.epoch()), firsts = List<List<Text>>()
  people: List<Text> = ["ann", "bo", "cy"]
  for _ in 0..600 {
    var db = state_with(pier_with(people, house: [:pip]))
    _ = festivals.start(fake_user("ann"), edit db, edit tx, pier)
    firsts.push(seen_by(db, "ann").buskers.map(busker => busker.name))
  }

  for name in people + ["Penny Pip"] {
    for place in 0..4 { expect has_odds(firsts, 1, 4, order => order[place] == name) }
  }
}

test "a played card is replaced by any act, and the line by any passersby" {
  var tx = saved_state.fake_tx("ann", Moment.epoch())
  var swaps = List<(Act, Act)>(), newcomers = List<street.Passerby>()
  for _ in 0..60 {
    var db = new_day(edit tx)
    for turn in 0..14 {
      name = copy seen_by(db, "ann").buskers[turn % 3].name
      played = seen_by(db, name).my_cards[0]
      days.take_turn(fake_user(name), edit db, edit tx, pier, 1, turn, :perform(played))
      swaps.push((played, seen_by(db, name).my_cards[2]))
    }

    newcomers.extend(access.day(db, fake_user("ann"), pier, 1).game.people[6..])
  }

  expect_unrelated(swaps)
  pairs = List.filled_by(
    newcomers.size / 2,
    at => (newcomers[2 * at].favorite, newcomers[2 * at + 1].favorite),
  )
  expect_unrelated(pairs)
  expect_even_acts(newcomers.map(person => person.favorite))
  expect_usual_purses(newcomers.map(person => person.purse))
}
