import test_tabs { css }
import server/backend { fake_user }
import server/scenarios { wait }
import ../share/street { Purse }
import ./account { joined }
import ./day { Player, Seat }
import ./days
import ./game { Arrival, Game }
import ./main { play }
import ./scene_helpers { Scene, started }
import ./stand_in
import ./state_helpers { pier, pier_with, state_with }

with scenarios, test_tabs

// One hat is passed. Returns the coins that each seat should have, worked out from the ring.
fn play_one_hat(scene: Scene) -> List<Int> {
  scene.draw_a_crowd()
  (seat, takings) = (scene.current_seat(), scene.ring_coins())
  scene.seated[seat].send(scene.move(:pass_hat))
  scene.play_to_the_end()
  var coins = List.filled(3, 0)
  coins[seat] = (takings + 1) / 2
  coins[(seat + 2) % 3] = takings / 2
  coins
}

// Everyone takes a break, so no hat is passed, and nobody wins the day.
fn idle_through(scene: Scene, number: Int) {
  for person in scene.seated {
    person.send(Server.stand_in.set_on_break(scene.id, number, true))
  }

  wait(1m)
}

test "the league adds up the finished days, and counts no win for a day without a coin" {
  set_time_limit(2m)
  play(() => {
    scene = started(["ann", "bo", "cy"])
    (coins, names) = (play_one_hat(scene), scene.board().buskers.map(busker => busker.name))
    best = coins.max() else never
    idle_through(scene, scene.host.send(Server.days.start(scene.id)))
    _ = scene.host.send(Server.days.start(scene.id))

    tab = scene.host.open_tab("/corners/{scene.id}")
    rows = tab.texts(css(".league tbody td")).chunks(5).map(cells => cells.join(" "))
    expected = [0, 1, 2].map(
      seat => "{names[seat]} 2 {if coins[seat] == best { 1 } else { 0 }} {coins[seat]} 0"
    )
    expect rows.sorted() == expected.sorted() and rows[0].ends_with(" 2 1 {best} 0")

    cells = tab.texts(css(".past-days tbody td"))
    winners = [0, 1, 2].filter(seat => coins[seat] == best).map(seat => copy names[seat])
    expect cells.size == 8 and cells[..3] == ["Day 2", "Nobody", "0"]
    expect cells[4..7] == ["Day 1", winners.join(", "), "{best}"]
    expect joined("di").send(Server.history.show(scene.id)) fails e and e.kind is :not_found
  })
}

// In this day's one round, the first seat draws six people who each have `purse`, the second
// collects, and the third performs to nobody. So the first two tie, with 3 purses each.
fn short_day(players: [Player], purse: Purse, ended: Moment) -> Day {
  fans = [Arrival { favorite: :music, purse }; 6]
  var game = Game(3, 1, fans)
  game.perform(:music, fans)
  game.pass_hat()
  game.perform(:magic, fans)
  Day { seats: players.map(player => Seat { player }), pace: :easy, game, turn_began: ended }
}

test "the league ranks by wins and then by coins, and keeps two people of one name apart" {
  var db = state_with(pier_with(["a"]))
  for (id, name) in [("a", "Sam"), ("b", "Sam"), ("c", "Cy")] { db.names.put(id, name) }
  (a, b, c) = (Player.person("a"), Player.person("b"), Player.person("c"))
  (pip, midnight) = (Player.house(:pip), Moment.epoch())
  db.days.put((pier, 1), short_day([a, b, c], 1, midnight + 1h))
  db.days.put((pier, 2), short_day([pip, a, c], 2, midnight + 2h))
  db.days.put((pier, 3), short_day([c, b, a], 9, midnight + 3h))
  db.days.put(("quay", 1), short_day([a, c, pip], 5, midnight + 4h))

  history = show(fake_user("a"), db, pier)
  expect history.records == [
    Record { id: "b", name: "Sam", days: 2, wins: 2, coins: 30 },
    Record { id: "a", name: "Sam", days: 3, wins: 2, coins: 9 },
    Record { id: "c", name: "Cy", days: 3, wins: 1, coins: 27 },
    Record { id: "house pip", name: "Penny Pip", days: 1, wins: 1, coins: 6 },
  ]

  expect history.days == [
    PastDay { number: 3, ended: midnight + 3h, winners: "Cy, Sam", coins: 27 },
    PastDay { number: 2, ended: midnight + 2h, winners: "Penny Pip, Sam", coins: 6 },
    PastDay { number: 1, ended: midnight + 1h, winners: "Sam, Sam", coins: 3 },
  ]
}

test "when everyone lets their time run out, nobody wins the day" {
  set_time_limit(2m)
  play(() => {
    scene = started(["ann", "bo", "cy"])
    wait(16m)
    tab = scene.host.open_tab("/corners/{scene.id}/days/1")
    expect tab.texts(css(".results h2")) == ["Nobody won the day"]
    expect tab.has_text(css(".results hgroup p"), "No hat was passed.")
    tab.click("To the corner")
    expect tab.texts(css(".past-days tbody td"))[..3] == ["Day 1", "Nobody", "0"]
    expect tab.texts(css(".league tbody td")).chunks(5).map(cells => cells.join(" ")).sorted()
      == ["ann 1 0 0 0", "bo 1 0 0 0", "cy 1 0 0 0"]
  })
}
