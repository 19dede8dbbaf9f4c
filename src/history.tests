import test_tabs { BrowserTab, css }
import server/backend { fake_user }
import server/scenarios { becomes_true, wait }
import ../share/corner { HouseBusker }
import ../share/street { Purse }
import ../share/turn { Move }
import ./account { joined }
import ./board
import ./day { Player, Seat }
import ./days
import ./game { Arrival, Game }
import ./lobby
import ./main { play }
import ./scene_helpers { Scene, gathered, open_tabs, started }
import ./stand_in
import ./state_helpers { pier, pier_with, state_with }

with scenarios, test_tabs

// One hat is passed. Returns the coins that each seat should have, worked out from the ring.
fn play_one_hat(scene: Scene) -> List<Int> {
  scene.draw_a_crowd()
  (seat, takings) = (scene.current_seat(), scene.ring_coins())
  scene.seated[seat].send(scene.move(:pass_hat))
  scene.play_to_the_end()
  var coins = List.filled(3, 0)
  coins[seat] = (takings + 1) / 2
  coins[(seat + 2) % 3] = takings / 2
  coins
}

// Everyone takes a break, so no hat is passed, and nobody wins the day.
fn idle_through(scene: Scene, number: Int) {
  for person in scene.seated {
    person.send(Server.stand_in.set_on_break(scene.id, number, true))
  }

  wait(1m)
}

test "the league adds up the finished days, and counts no win for a day without a coin" {
  set_time_limit(2m)
  play(() => {
    scene = started(["ann", "bo", "cy"])
    (coins, names) = (play_one_hat(scene), scene.board().buskers.map(busker => busker.name))
    best = coins.max() else never
    idle_through(scene, scene.host.send(Server.days.start(scene.id)))
    _ = scene.host.send(Server.days.start(scene.id))

    tab = scene.host.open_tab("/corners/{scene.id}")
    rows = tab.texts(css(".league tbody td")).chunks(5).map(cells => cells.join(" "))
    expected = [0, 1, 2].map(
      seat => "{names[seat]} 2 {if coins[seat] == best { 1 } else { 0 }} {coins[seat]} 0"
    )
    expect rows.sorted() == expected.sorted() and rows[0].ends_with(" 2 1 {best} 0")

    cells = tab.texts(css(".past-days tbody td"))
    winners = [0, 1, 2].filter(seat => coins[seat] == best).map(seat => copy names[seat])
    expect cells.size == 8 and cells[..3] == ["Day 2", "Nobody", "0"]
    expect cells[4..7] == ["Day 1", winners.join(", "), "{best}"]
    expect joined("di").send(Server.history.show(scene.id)) fails e and e.kind is :not_found
  })
}

// In this day's one round, the first seat draws six people who each have `purse`, the second
// collects, and the third performs to nobody. So the first two tie, with 3 purses each.
fn short_day(players: [Player], purse: Purse, ended: Moment) -> Day {
  fans = [Arrival { favorite: :music, purse }; 6]
  var game = Game(3, 1, fans)
  game.perform(:music, fans)
  game.pass_hat()
  game.perform(:magic, fans)
  Day { seats: players.map(player => Seat { player }), pace: :easy, game, turn_began: ended }
}

test "the league ranks by wins and then by coins, and keeps two people of one name apart" {
  var db = state_with(pier_with(["a"]))
  for (id, name) in [("a", "Sam"), ("b", "Sam"), ("c", "Cy")] { db.names.put(id, name) }
  (a, b, c) = (Player.person("a"), Player.person("b"), Player.person("c"))
  (pip, midnight) = (Player.house(:pip), Moment.epoch())
  db.days.put((pier, 1), short_day([a, b, c], 1, midnight + 1h))
  db.days.put((pier, 2), short_day([pip, a, c], 2, midnight + 2h))
  db.days.put((pier, 3), short_day([c, b, a], 9, midnight + 3h))
  db.days.put(("quay", 1), short_day([a, c, pip], 5, midnight + 4h))

  history = show(fake_user("a"), db, pier)
  expect history.records == [
    Record { id: "b", name: "Sam", days: 2, wins: 2, coins: 30 },
    Record { id: "a", name: "Sam", days: 3, wins: 2, coins: 9 },
    Record { id: "c", name: "Cy", days: 3, wins: 1, coins: 27 },
    Record { id: "house pip", name: "Penny Pip", days: 1, wins: 1, coins: 6 },
  ]

  expect history.days == [
    PastDay { number: 3, ended: midnight + 3h, winners: "Cy, Sam", coins: 27 },
    PastDay { number: 2, ended: midnight + 2h, winners: "Penny Pip, Sam", coins: 6 },
    PastDay { number: 1, ended: midnight + 1h, winners: "Sam, Sam", coins: 3 },
  ]
}

test "when everyone lets their time run out, nobody wins the day" {
  set_time_limit(2m)
  play(() => {
    scene = started(["ann", "bo", "cy"])
    wait(16m)
    tab = scene.host.open_tab("/corners/{scene.id}/days/1")
    expect tab.texts(css(".results h2")) == ["Nobody won the day"]
    expect tab.has_text(css(".results hgroup p"), "No hat was passed.")
    tab.click("To the corner")
    expect tab.texts(css(".past-days tbody td"))[..3] == ["Day 1", "Nobody", "0"]
    expect tab.texts(css(".league tbody td")).chunks(5).map(cells => cells.join(" ")).sorted()
      == ["ann 1 0 0 0", "bo 1 0 0 0", "cy 1 0 0 0"]
  })
}

// Whether anything in a table is too big for its place, and so is cut off or has to be scrolled to.
// A heading's cell is left out, since the padding of its button is meant to stick out, and so is
// text that's only for a screen reader.
pub fn cuts_something(tab: BrowserTab, card: Str) -> Bool {
  expect tab.count(css("{card} td")) > 0
  if tab.overflows_horizontally(
    css("html, {card}, {card} :has(table), {card} :is(tbody, th) :not(.sr-only)")
  ) {
    return true
  }

  headings = css("{card} th *")  // Cards have none.
  tab.is_visible(headings)
    and tab.bounding_boxes(headings)
      .any(it => it.height > tab.bounding_box(css("{card} thead")).height)
}

test "the results and the league show the winner's whole name" {
  set_time_limit(2m)
  play(() => {
    (id, people) = gathered(["ann"])
    ann = people[0]
    ann.send(Server.lobby.add_house_busker(id, :marlo))
    var number = 0
    while ann.send(Server.history.show(id)).days.first()?.winners != "Steady Marlo" {
      number = ann.send(Server.days.start(id))
      wait(10m)
    }

    tab = ann.open_tab("/")
    for width in [1280, 390] {
      tab.resize(width, 800)
      for (address, card) in [
        ("/corners/{id}/days/{number}", ".results"),
        ("/corners/{id}", ".league"),
      ] {
        tab.visit(address)
        expect tab.texts(css("{card} td")).has("Steady Marlo") and not cuts_something(tab, card)
      }
    }
  })
}

// Plays days until these two tie for one, and so are listed in one cell. Returns its number.
fn share_a_day(scene: Scene, first: Str, second: Str) -> Int {
  var number = 1
  loop {
    boards = scene.seated.map(person => person.send(Server.board.show(scene.id, number)))
    day = boards[0]
    turn = day.open_turn else {
      if day.buskers.count(busker => busker.has_won) == 2 { return number }
      number = scene.host.send(Server.days.start(scene.id))
      continue
    }

    mover = boards.find_where(it => it.my_seat == turn.seat) else never
    takings = street.coins_in_ring(day.onlookers.map(it => it.person))
    is_the_pair = [turn.seat, turn.partner else turn.seat].all(
      seat => day.buskers[seat].name == first or day.buskers[seat].name == second
    )
    move: Move = if is_the_pair and takings > 0 and takings % 2 == 0 {
      :pass_hat
    } else {
      :perform(boards[mover].my_cards[0])
    }

    scene.seated[mover].send(Server.days.take_turn(scene.id, number, day.turns.size, move))
  }
}

test "no table of a corner cuts a name or a heading, at any width" {
  set_time_limit(3m)
  play(() => {
    scene = started(["W".repeat(60), "Wolfgang_Amadeus", "jo"])
    number = share_a_day(scene, "W".repeat(60), "Wolfgang_Amadeus")
    tab = scene.host.open_tab("/")
    var cut = List<Text>()
    for (path, card) in [("/days/{number}", ".results"), ("", ".league"), ("", ".past-days")] {
      tab.visit("/corners/{scene.id}{path}")
      for width in [320, 390, 640, 768, 840, 960, 1280, 1920] {
        tab.resize(width, 800)
        if cuts_something(tab, card) { cut.push("{card} at {width}") }
        if tab.overflows_horizontally(css("html, .busker strong")) {
          cut.push("a busker at {width}")
        }
      }
    }

    expect cut.join(", ") == ""
  })
}

// The three house buskers and these people have finished a day. Returns the first one's phone.
fn phone_after_a_day(names: [Str]) -> (Text, BrowserTab) {
  (id, people) = gathered(names, house: HouseBusker.all)
  _ = people[0].send(Server.days.start(id))
  wait(31m)
  tab = people[0].open_tab("/corners/{id}")
  tab.resize(390, 800)
  (id, tab)
}

test "on a phone, the league has each busker's name on one line and their figures on the next" {
  set_time_limit(2m)
  play(() => {
    (_, tab) = phone_after_a_day(["Ann", "Bartholomew", "Cy"])
    headings: List<Text> = ["Days played", "Days won", "Coins in all", "Festivals won"]
    expect tab.texts(css(".league th"))[1..] == headings and not cuts_something(tab, ".league")
    (rows, columns) =
      (tab.bounding_boxes(css(".league tbody tr")), tab.bounding_boxes(css(".league th")))
    cells = tab.bounding_boxes(css(".league tbody td"))
    expect rows.size == 6 and cells.size == 30 and rows.all(row => row.height < 55.0)
    for at, cell in cells {
      name = cells[at - at % 5]
      expect 15.0 < cell.height < 25.0 and cell.x == columns[at % 5].x
      expect at % 5 == 0 or (cell.y - name.y - name.height).abs() < 1.0
    }

    // It can still be sorted, and the arrow leaves room for the heading.
    tab.click("Busker")
    expect tab.texts(css(".league td.wrap"))[..3] == ["Ann", "Bartholomew", "Cy"]
    for width in [390, 320] {
      tab.resize(width, 800)
      for heading in headings {
        tab.click(heading)
        expect not cuts_something(tab, ".league")
      }
    }
  })
}

test "on a phone, the order of play beside the results only splits a word that's wider than it" {
  set_time_limit(2m)

  // 27 of these letters fit the card, but not beside a coin.
  name = each(Text("Bartholomew"), Text("Wolfeschlegelsteinhausen"), "W".repeat(27), "W".repeat(40))
  play(() => {
    (id, tab) = phone_after_a_day(["Ann", name, "Cy"])
    tab.visit("/corners/{id}/days/1")
    line = tab.bounding_box(css(".busker strong", text: "Cy")).height
    shown = tab.bounding_box(css(".busker strong", text: name))
    expect (shown.height / line).round() == if name.size == 40 { 2.0 } else { 1.0 }
    expect tab.bounding_boxes(css(".busker .coin")).all(coin => not coin.overlaps(shown))
    expect not tab.overflows_horizontally(css("html, .final, .busker strong"))
  })
}
