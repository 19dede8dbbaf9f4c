// What the page shows of a festival. The figures are checked against each day's own board.
import test_tabs { BrowserTab, css }
import server/scenarios { TestClient, becomes_true, wait }
import ./account { joined }
import ./board
import ./corners { code_of, gathered }
import ./festivals { at_a_festival, let_the_day_go_by }
import ./lobby
import ./main { play }
import ../share/corner { HouseBusker }
import ./days
import ./festival
import ./stand_in

with scenarios, test_tabs

// Ann and the house buskers, who pass hats, so that there are coins to count.
fn with_the_house(names: [Str] = ["ann"]) -> (Text, List<TestClient>) {
  (id, people) = gathered(names)
  people[0].send(Server.lobby.set_length(id, :lunch_hour))
  for busker in HouseBusker.all { people[0].send(Server.lobby.add_house_busker(id, busker)) }
  (id, people)
}

fn shown_rows(tab: BrowserTab, card: Str) -> List<Text> {
  tab.texts(css("{card} tbody td"))
    .chunks(tab.count(css("{card} thead th")))
    .map(cells => cells.join(" "))
}

// The standings of the days in `numbers`, best first, with `blanks` days still to come.
fn expected_rows(client: TestClient, id: Str, numbers: [Int], blanks: Int = 0) -> List<Text> {
  var scores = Map<Text, (Int, Int)>(), cells = Map<Text, Text>()
  for number in numbers {
    day = client.send(Server.board.show(id, number))
    best = day.buskers.map(busker => busker.coins).max() else never
    for busker in day.buskers {
      has_won = day.open_turn is none and busker.coins == best and best > 0
      cells.get_or_insert(busker.name, "")
        .add(" {busker.coins}{if has_won { " (won)" } else { "" }}")
      (coins, wins) = scores.get(busker.name) else (0, 0)
      scores[busker.name] = (coins + busker.coins, wins + if has_won { 1 } else { 0 })
    }
  }

  scores
    .map((name, score) => {
      place = 1 + scores.count((_, other) => other > score)
      "{place} {name}{cells[name]}{" –".repeat(blanks)} {score.0}"
    })
    .sorted()
}

fn expect_standings(tab: BrowserTab, card: Str, expected: [Text]) {
  rows = shown_rows(tab, card)
  expect rows.sorted() == expected and rows.map(row => row[0]) == expected.map(row => row[0])
}

test "a festival is started on the page, which shows its orders and its standings as they grow" {
  set_time_limit(3m)
  play(() => {
    (id, people) = with_the_house(["ann", "bo"])
    [ann, bo] = people else never
    _ = ann.send(Server.days.start(id))  // So the festival's days aren't numbered as the corner's.
    let_the_day_go_by()
    (hosting, watching) = (ann.open_tab("/corners/{id}"), bo.open_tab("/corners/{id}"))
    expect not watching.is_visible("Start a festival")
    hosting.click("Start a festival")
    expect becomes_true(2s, () => watching.address() == "/corners/{id}/days/2")
    expect watching.has_text(css(".day > header"), "Day 1 of 5 · Round 1 of 3")
    orders = watching.texts(css(".orders dd"))
    expect festival.are_fair(orders.map(order => order.split_text(" → ").map(name => Text(name))))
    watching.click("Back to the corner")
    expect watching.is_visible("Day 1 of 5 is under way.")

    let_the_day_go_by()
    expect watching.is_visible("Waiting for ann to start day 2.")
    expect watching.texts(css(".orders dd")) == orders
    expect not hosting.is_visible("Play another day")
    for tab in [hosting, watching] {
      expect tab.is_visible("Festival · Day 1 of 5")
      expect_standings(tab, ".festival", expected_rows(ann, id, [2], blanks: 4))
    }

    hosting.click("Start day 2 of 5")
    wait(2s)
    expect watching.has_text(css(".day > header"), "Day 2 of 5 · Round 1 of 3")
    expect watching.texts(css(".orders [aria-current] dd")) == [copy orders[1]]
    expect watching.texts(css(".busker strong")).join(" → ").replace(" (you)", "") == orders[1]

    // Ann stays to think about her last turn, so the day is still in play.
    bo.send(Server.stand_in.set_on_break(id, 3, true))
    for _ in 0..2 {
      expect becomes_true(30s, () => hosting.has_text(css(".prompt"), "Your turn"))
      hosting.click(css(".act-card:first-child"))
    }

    wait(30s)
    expect_standings(watching, ".festival", expected_rows(ann, id, [2, 3], blanks: 3))
  })
}

test "a leaver is warned and shown as having left, and a latecomer is told to wait" {
  set_time_limit(2m)
  play(() => {
    ((id, people), di) = (at_a_festival(["ann", "bo", "cy"]), joined("di"))
    [ann, _, cy] = people else never
    let_the_day_go_by()
    _ = di.send(Server.corners.join(code_of(ann, id)))
    (leaving, watching) = (cy.open_tab("/corners/{id}"), di.open_tab("/corners/{id}"))
    watching.click("Leave the corner")
    expect not watching.has_text(css("dialog"), "remaining days")
    watching.press("escape")
    leaving.click("Leave the corner")
    expect leaving.has_text(
      css("dialog"),
      "A stand-in will play your cards for your remaining days",
    )
    leaving.click("Leave")
    wait(2s)
    expect watching.texts(css(".standings td.wrap")).sorted() == ["ann", "bo", "cy Has left"]

    ann.send(Server.festivals.start_day(id, 2))
    wait(2s)
    expect watching.is_visible("You're watching this festival, and will play once it has ended.")
    expect watching.count(css(".act-card")) == 0
    expect watching.has_text(css(".busker", showing: "cy"), "Has left")
  })
}

test "the host calls a festival off between its days, after a confirmation" {
  set_time_limit(2m)
  play(() => {
    (id, people) = at_a_festival(["ann", "bo"])
    (ann, bo) = (people[0].open_tab("/corners/{id}"), people[1].open_tab("/corners/{id}"))
    expect not ann.is_visible("Call off the festival")
    let_the_day_go_by()
    expect not bo.is_visible("Call off the festival") and not ann.is_visible("Start the day")
    ann.click("Call off the festival")
    ann.press("escape")
    expect ann.is_visible("Start day 2 of 2")
    ann.click("Call off the festival")
    ann.click("Call it off")
    expect ann.is_visible("Start a festival")
    bo.visit("/corners/{id}/days/1")
    expect bo.has_text(css(".festival"), "Called off")
  })
}
