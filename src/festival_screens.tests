// What the page shows of a festival. The figures are checked against each day's own board.
import test_tabs { BrowserTab, css }
import server/scenarios { TestClient, becomes_true, wait }
import ./account { joined }
import ./board
import ./corners
import ./festivals
import ./main { play }
import ../share/corner { HouseBusker }
import ./days
import ./festival
import ./scene_helpers {
  at_a_festival, code_of, gathered, let_the_day_go_by, play_up_to_the_last_day,
}
import ./stand_in

with scenarios, test_tabs

fn shown_rows(tab: BrowserTab, card: Str) -> List<Text> {
  tab.texts(css("{card} tbody td"))
    .chunks(tab.count(css("{card} thead th")))
    .map(cells => cells.join(" "))
}

// The standings of the days in `numbers`, best first, with `blanks` days still to come.
fn expected_rows(client: TestClient, id: Str, numbers: [Int], blanks: Int = 0) -> List<Text> {
  var scores = Map<Text, (Int, Int)>(), cells = Map<Text, Text>()
  for number in numbers {
    day = client.send(Server.board.show(id, number))
    best = day.buskers.map(busker => busker.coins).max() else never
    for busker in day.buskers {
      has_won = day.open_turn is none and busker.coins == best and best > 0
      cells.get_or_insert(busker.name, "")
        .add(" {busker.coins}{if has_won { " (won)" } else { "" }}")
      (coins, wins) = scores.get(busker.name) else (0, 0)
      scores[busker.name] = (coins + busker.coins, wins + if has_won { 1 } else { 0 })
    }
  }

  scores
    .map((name, score) => {
      place = 1 + scores.count((_, other) => other > score)
      "{place} {name}{cells[name]}{" –".repeat(blanks)} {score.0}"
    })
    .sorted()
}

fn expect_standings(tab: BrowserTab, card: Str, expected: [Text]) {
  rows = shown_rows(tab, card)
  expect rows.sorted() == expected and rows.map(row => row[0]) == expected.map(row => row[0])
}

test "a festival is started on the page, which shows its orders and its standings as they grow" {
  set_time_limit(3m)
  play(() => {
    (id, people) = gathered(["ann", "bo"], length: :lunch_hour, house: HouseBusker.all)
    [ann, bo] = people else never
    _ = ann.send(Server.days.start(id))  // So the festival's days aren't numbered as the corner's.
    let_the_day_go_by()
    (hosting, watching) = (ann.open_tab("/corners/{id}"), bo.open_tab("/corners/{id}"))
    expect not watching.is_visible("Start a festival")
    hosting.click("Start a festival")
    expect becomes_true(2s, () => watching.address() == "/corners/{id}/days/2")
    expect watching.has_text(css(".top > header"), "Day 1 of 5 · Round 1 of 3")
    orders = watching.texts(css(".orders dd"))
    expect festival.are_fair(orders.map(order => order.split_text(" → ").map(name => Text(name))))
    watching.click("Back to the corner")
    expect watching.is_visible("Day 1 of 5 is under way.")

    let_the_day_go_by()
    expect watching.is_visible("Waiting for ann to start day 2.")
    expect watching.texts(css(".orders dd")) == orders
    expect not hosting.is_visible("Play another day")
    for tab in [hosting, watching] {
      expect tab.is_visible("Festival · Day 1 of 5")
      expect_standings(tab, ".festival", expected_rows(ann, id, [2], blanks: 4))
    }

    hosting.click("Start day 2 of 5")
    wait(2s)
    expect watching.has_text(css(".top > header"), "Day 2 of 5 · Round 1 of 3")
    expect watching.texts(css(".orders [aria-current] dd")) == [copy orders[1]]
    expect watching.texts(css(".busker strong")).join(" → ").replace(" (you)", "") == orders[1]

    // Ann stays to think about her last turn, so the day is still in play.
    bo.send(Server.stand_in.set_on_break(id, 3, true))
    for _ in 0..2 {
      expect becomes_true(30s, () => hosting.has_text(css(".prompt"), "Your turn"))
      hosting.click(css(".act-card:first-child"))
    }

    wait(30s)
    expect_standings(watching, ".festival", expected_rows(ann, id, [2, 3], blanks: 3))
  })
}

test "a length and a pace that are chosen during a festival are shown as being for after it" {
  play(() => {
    (id, people) = gathered(["Ann", "Bo", "Cy"], corner: "Dock", length: :lunch_hour)
    (tab, heading) = (people[0].open_tab("/corners/{id}"), css("section:has(.choices) h2"))
    expect tab.texts(heading) == ["The next day"]
    tab.click("A day")
    tab.click("Start a festival")
    expect becomes_true(2s, () => tab.is_visible("Back to the corner"))
    tab.click("Back to the corner")
    tab.click("All day")
    tab.click("30 seconds")
    wait(2s)
    expect tab.texts(heading) == ["After the festival"]
    expect tab.is_checked("All day") and tab.is_checked("30 seconds")
    expect tab.has_text(css(".festival"), "Each day has 3 rounds, and a day for each turn.")
    expect people[0].send(Server.festivals.call_off(id, 1)) fails e
      and e.message == "A day is under way. You can call the festival off once it's over."
  })
}

test "a leaver is warned and shown as having left, and a latecomer is told to wait" {
  set_time_limit(2m)
  play(() => {
    ((id, people), di) = (at_a_festival(["ann", "bo", "cy"]), joined("di"))
    [ann, _, cy] = people else never
    let_the_day_go_by()
    _ = di.send(Server.corners.join(code_of(ann, id)))
    (leaving, watching) = (cy.open_tab("/corners/{id}"), di.open_tab("/corners/{id}"))
    watching.click("Leave the corner")
    expect not watching.has_text(css("dialog"), "remaining days")
    watching.press("escape")
    leaving.click("Leave the corner")
    expect leaving.has_text(
      css("dialog"),
      "A stand-in will play your cards for your remaining days",
    )
    leaving.click("Leave")
    wait(2s)
    expect watching.texts(css(".standings td.wrap")).sorted() == ["ann", "bo", "cy Has left"]

    ann.send(Server.festivals.start_day(id, 2))
    wait(2s)
    expect watching.is_visible("You're watching this festival, and will play once it has ended.")
    expect watching.count(css(".act-card")) == 0
    expect watching.has_text(css(".busker", showing: "cy"), "Has left")
  })
}

test "the host calls a festival off between its days, after a confirmation" {
  set_time_limit(2m)
  play(() => {
    (id, people) = at_a_festival(["ann", "bo"])
    (ann, bo) = (people[0].open_tab("/corners/{id}"), people[1].open_tab("/corners/{id}"))
    expect not ann.is_visible("Call off the festival")
    let_the_day_go_by()
    expect not bo.is_visible("Call off the festival") and not ann.is_visible("Start the day")
    ann.click("Call off the festival")
    ann.press("escape")
    expect ann.is_visible("Start day 2 of 2")
    ann.click("Call off the festival")
    ann.click("Call it off")
    expect ann.is_visible("Start a festival") and ann.count(css(".winner")) == 0
    expect ann.texts(css(".past-festivals h3")) == ["Festival 1 · Called off"]
    expect shown_rows(ann, ".past-festivals").sorted() == ["1 ann 0 0", "1 bo 0 0"]
    bo.visit("/corners/{id}/days/1")
    expect bo.has_text(css(".festival"), "Called off")
  })
}

test "after the last day everyone sees who won, and the corner and its league keep the result" {
  set_time_limit(3m)
  play(() => {
    (id, people) = gathered(["ann", "bo"], length: :lunch_hour, house: HouseBusker.all)
    [ann, bo] = people else never
    play_up_to_the_last_day(ann, id)
    (playing, waiting) = (ann.open_tab("/corners/{id}/days/5"), bo.open_tab("/corners/{id}"))
    for tab in [playing, waiting] { expect tab.count(css(".winner")) == 0 }
    for person in people { person.send(Server.stand_in.set_on_break(id, 5, true)) }
    wait(1m)

    rows = expected_rows(ann, id, [1, 2, 3, 4, 5])
    expect_standings(playing, ".festival", rows)
    expect_standings(waiting, ".past-festivals", rows)
    for record in shown_rows(waiting, ".league") {
      name = record.cut_text(" 5 ").0
      has_won = rows.any(row => row.starts_with("1 {name} "))
      expect record.ends_with(if has_won { " 1" } else { " 0" })
      for tab in [playing, waiting] { expect tab.has_text(css(".winner"), name) == has_won }
      expect waiting.has_text(css(".past-festivals h3"), name) == has_won
    }

    playing.click("Play another day")
    wait(2s)
    waiting.visit("/corners/{id}")
    for tab in [playing, waiting] { expect tab.count(css(".winner, .festival")) == 0 }
  })
}

test "past festivals are listed newest first, five to a page, and one without a coin has no winner" {
  set_time_limit(3m)
  play(() => {
    (id, people) = at_a_festival(["ann", "bo", "cy"])
    ann = people[0]
    for number in 1..=5 {
      let_the_day_go_by()
      ann.send(Server.festivals.call_off(id, number))
      if number < 5 { _ = ann.send(Server.festivals.start(id)) }
    }

    play_up_to_the_last_day(ann, id)
    let_the_day_go_by()
    tab = ann.open_tab("/corners/{id}")
    expect tab.texts(css(".winner")) == ["Nobody won the festival"]
    headings = css(".past-festivals h3")
    expect tab.texts(headings)[0] == "Festival 6 · Nobody won the festival"
    expect tab.texts(headings)[1..] == [5, 4, 3, 2].map(number => "Festival {number} · Called off")
    tab.click(css(".past-festivals nav button", text: "2"))
    expect tab.texts(headings) == ["Festival 1 · Called off"]
  })
}

test "the rules explain festivals" {
  play(() => {
    tab = joined("ann").open_tab("/")
    tab.click("How to play")
    expect tab.has_text(css("dialog"), "everyone has each place in the order of play once")
  })
}
