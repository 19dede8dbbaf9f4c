// Playing a day through the page. The first test checks what it shows against a score sheet that it
// keeps for itself. The sheet learns only who is in the line, and shares no code with the game.
import test_tabs { BrowserTab, css, open_tab }
import server/scenarios { TestClient, becomes_true, wait }
import ../share/street { Act }
import ./main { play }
import ./scene_helpers { gathered, let_the_day_go_by, open_tabs, started }
import ./days
import ./account { join_by_form }

with scenarios, test_tabs

const acts: [Str] = ["juggling", "music", "magic"]

data Fan { favorite: Text, purse: Int, has_seen: List<Text> = [] }

data Sheet {
  ring: List<Fan> = [],
  coins: List<Int> = [0, 0, 0],
  hats: List<Int> = [0, 0, 0],
  shared: List<Int> = [0, 0, 0],
}

fn line_on(tab: BrowserTab) -> List<Fan> {
  tab.texts(css(".line .description")).map(text => {
    ["Likes", favorite, "has", purse, ..] =
      text.replace(",", "").words().list() else panic("odd words")
    Fan { favorite, purse: purse.to_int() else panic("no purse") }
  })
}

fn worth(fans: [Fan]) -> Int { fans.sum(fan => fan.purse) }

fn in_coins(count: Int) -> Text {
  if count == 1 { "1 coin" } else { "{count} coins" }
}

fn Fan.times(self, act: Str) -> Int { @has_seen.count(seen => seen == act) }

fn Fan.description(self) -> Text {
  seen =
    acts.filter(act => @times(act) > 0).map(act => "{act} {["once", "twice"][@times(act) - 1]}")
  "Likes {@favorite}, has {in_coins(@purse)}, has seen {seen.join(" and ")}"
}

// Checks a card's forecast, and plays it.
fn Sheet.perform(edit self, tab: BrowserTab, act: Str) {
  drawn = line_on(tab).filter(fan => fan.favorite == act)
  lost = @ring.filter(fan => fan.times(act) == 2)
  card = ".act-card.act-{act}"
  expect tab.texts(css("{card} .draws"))[0]
    == if drawn.is_empty() {
      "Draws nobody"
    } else {
      "Draws {drawn.size}: +{in_coins(worth(drawn))}"
    }

  expect tab.texts(css("{card} .loses")).first()
    == if lost.is_empty() { none } else { "Loses {lost.size}: −{in_coins(worth(lost))}" }

  tab.click(css("{card}:not({card} ~ {card})"))
  caption = copy tab.texts(css(".latest p"))[0]
  expect caption.contains("drew nobody") == drawn.is_empty()
  expect caption.ends_with("left with {in_coins(worth(lost))}.") == not lost.is_empty()
  @ring = @ring.filter(fan => fan.times(act) < 2) + drawn
  for edit fan in @ring { fan.has_seen.push(act) }
}

fn Sheet.pass_hat(edit self, tab: BrowserTab, seat: Int, names: [Text]) {
  (half, before) = (worth(@ring) / 2, (seat + 2) % 3)
  expect tab.texts(css(".hat .forecast span"))
    == ["{worth(@ring) - half} for you", "{half} for {names[before]}"]
  expect tab.texts(css(".busker small"))[before] == "Would get half"
  tab.click(css(".hat"))
  expect tab.texts(css(".latest p"))[0]
    .ends_with("{worth(@ring) - half} to {names[seat]} and {half} to {names[before]}.")
  @coins[seat] += worth(@ring) - half
  @coins[before] += half
  @shared[before] += half
  @hats[seat] += 1
  @ring.clear()
}

fn Sheet.check(self, tab: BrowserTab) {
  expect tab.texts(css(".ring .description")).sorted()
    == @ring.map(fan => fan.description()).sorted()
  expect tab.count(css(".ring .tally .times-2"))
    == @ring.sum(fan => acts.count(act => fan.times(act) == 2))
  expect tab.texts(css(".ring .purse")).sorted() == @ring.map(fan => "{fan.purse}").sorted()
  people = if @ring.size == 1 { "1 person" } else { "{@ring.size} people" }
  expect tab.texts(css(".crowd"))
    == [if @ring.is_empty() { "Nobody" } else { "{people} with {in_coins(worth(@ring))}" }]
  expect tab.texts(css(".busker .coin")) == @coins.map(count => "{count}")
  expect line_on(tab).size == 6
  everyone = @ring + line_on(tab)
  for act in acts {
    expect tab.count(css(".figure.act-{act}")) == everyone.count(fan => fan.favorite == act)
    expect tab.count(css(".tired-of-{act}")) == @ring.count(fan => fan.times(act) == 2)
  }
}

fn Sheet.check_results(self, tab: BrowserTab, names: [Text]) {
  richest_first = [0, 1, 2].sorted_by(seat => -@coins[seat])
  rows = richest_first.map(seat => {
    place = 1 + (richest_first.find_where(other => @coins[other] == @coins[seat]) else never)
    "{place} {names[seat]} {@hats[seat]} {@coins[seat] - @shared[seat]} {@shared[seat]} {@coins[seat]}"
  })

  expect tab.texts(css(".results tbody td")).chunks(6).map(cells => cells.join(" ")) == rows
  headline = copy tab.texts(css(".results h2"))[0]
  expect headline.starts_with(names[richest_first[0]])
  for seat, name in names {
    is_named = headline.replace(",", "").words().list().has(name)
    expect is_named == (@coins[seat] == @coins[richest_first[0]])
  }

  summary = copy tab.texts(css(".results hgroup p"))[0]
  expect summary.starts_with("The best takings were {in_coins(@coins[richest_first[0]])}.")
  expect summary.contains("went home with {in_coins(worth(@ring))}") == not @ring.is_empty()
}

test "three friends play a whole day, and every screen agrees with the score sheet" {
  set_time_limit(5m)
  play(() => {
    scene = started(["ann", "bo", "cy"], length: :morning)
    (tabs, names) = (open_tabs(scene), scene.board().buskers.map(busker => busker.name))
    var sheet = Sheet {}
    for turn in 0..15 {
      (seat, next) = (turn % 3, (turn + 1) % 3)
      expect tabs[next].is_visible("It's {names[seat]}'s turn.")
        and tabs[next].is_disabled(css(".hat"))
      expect tabs[next].count(css(".act-card:disabled")) == 3
      expect tabs[seat].is_disabled(css(".hat")) == sheet.ring.is_empty()
      expect tabs[seat].texts(css(".busker strong")).filter(name => name.ends_with("(you)"))
        == ["{names[seat]} (you)"]
      expect tabs[seat].is_visible("Day 1 · Round {turn / 3 + 1} of 5")
      expect tabs[seat].title().starts_with("Your turn")
        and not tabs[next].title().starts_with("Your")
      expect tabs[seat].has_text(css(".prompt"), "You have the last turn.") == (turn == 14)
      cards = tabs[seat].texts(css(".act-card strong")).map(label => label.lower_ascii())
      expect cards == scene.board(seat).my_cards.map(card => Text(card.name))

      // Seven acts in a row are all but sure to send someone away, and an odd hat shows which
      // half is whose.
      if turn >= 7 and (worth(sheet.ring) % 2 == 1 or (turn == 12 and not sheet.ring.is_empty())) {
        sheet.pass_hat(tabs[seat], seat, names)
      } else {
        sheet.perform(tabs[seat], cards[0])
      }

      wait(1s)
      for tab in tabs { sheet.check(tab) }
      diary = tabs[next].texts(css(".diary p"))
      expect diary.size == turn + 1 and diary[0].starts_with(names[seat])
    }

    expect tabs[0].is_visible("Day 1 · Sunset") and tabs[0].count(css(".act-card")) == 0
    sheet.check_results(tabs[0], names)
  })
}

test "the host starts the day, and everyone who is waiting is taken to the street" {
  play(() => {
    (id, people) = gathered(["ann", "bo"])
    (ann, bo) = (people[0].open_tab("/corners/{id}"), people[1].open_tab("/corners/{id}"))
    expect bo.is_visible("Waiting for ann to start the day.") and not bo.is_visible("Start the day")
    ann.click("Start the day")
    street = "/corners/{id}/days/1"
    expect becomes_true(2s, () => ann.address() == street and bo.address() == street)
    expect bo.count(css(".act-card")) == 3 and bo.is_disabled(css(".hat"))

    bo.click("Back to the corner")
    expect bo.is_visible("Day 1 is under way.") and bo.address() == "/corners/{id}"
  })
}

// Starts days until the first busker holds a card whose fans have `coins`. Returns that day's
// number, the people in their order of play, and the card.
fn deal_until_fans_have(coins: Int, people: [TestClient], id: Str) -> (Int, List<TestClient>, Act) {
  loop {
    number = people[0].send(Server.days.start(id))
    seated = people.sorted_by(person => person.send(Server.board.show(id, number)).my_seat else 0)
    day = seated[0].send(Server.board.show(id, number))
    for card in day.my_cards {
      fans = day.onlookers.filter(it => it.person.favorite == card)
      if fans.sum(it => Int(it.person.purse)) == coins { return (number, seated, card) }
    }

    let_the_day_go_by()
  }
}

test "the first busker is told to draw a crowd, and the next is offered the hat" {
  set_time_limit(2m)
  play(() => {
    (id, people) = gathered(["Ann", "Bo", "Cy"], corner: "Dock", length: :lunch_hour)
    (number, seated, act) = deal_until_fans_have(9, people, id)
    [first, next] = seated[..2].map(it => it.open_tab("/corners/{id}/days/{number}")) else never
    expect first.texts(css(".prompt")) == ["Your turn. Play an act to draw a crowd."]
    expect first.is_disabled(css(".hat"))
      and first.texts(css(".hat .forecast")) == ["Nobody to pay"]
    expect first.texts(css("[aria-label='The day so far'] p")) == ["The street is just waking up."]
    for tab in [first, next] {
      expect tab.texts(css(".busker small")) == ["Playing now", "", ""]
    }

    seated[0].send(Server.days.take_turn(id, number, 0, :perform(act)))
    wait(2s)
    expect next.texts(css(".prompt")) == ["Your turn. Play an act, or pass the hat."]
    expect next.texts(css(".hat .forecast span"))
      == ["5 for you", "4 for {seated[0].send(Server.account.my_name())}"]
  })
}

test "a hat is passed once, whatever the network does" {
  play(() => {
    scene = started(["ann", "bo"])
    scene.draw_a_crowd()
    (takings, turns) = (scene.ring_coins(), scene.board().turns.size)
    tab = open_tabs(scene)[scene.current_seat()]
    tab.set_network(each(:lost_request(1), :lost_reply(1), :repeat(5s)))
    tab.click(css(".hat"))
    wait(45s)
    expect scene.board().turns.size == turns + 1
    expect scene.board().buskers.sum(busker => busker.coins) == takings
  })
}

test "someone whose other device has just moved is told so" {
  play(() => {
    scene = started(["ann", "bo"])
    tab = open_tabs(scene)[0]
    tab.set_network(:late_request(2s))
    tab.click(css(".act-card:first-child"))
    scene.perform()
    expect becomes_true(10s, () => tab.is_visible("That turn has already been played."))
    expect scene.board().turns.size == 1
  })
}

test "a hidden tab's title says when it's your turn" {
  play(() => {
    scene = started(["ann", "bo"])
    tab = open_tabs(scene)[1]
    tab.hide()
    scene.perform()
    expect becomes_true(10s, () => tab.title() == "Your turn · Market Square · Pass the Hat")
  })
}

test "the host starts another day from the results, and the others follow" {
  set_time_limit(2m)
  play(() => {
    scene = started(["ann", "bo"])
    (tabs, host_seat) =
      (open_tabs(scene), scene.board().buskers.find_where(it => it.name == "ann") else never)
    (ann, bo) = (tabs[host_seat], tabs[1 - host_seat])
    scene.play_to_the_end()
    wait(2s)
    expect bo.has_text(css(".results h2"), "Nobody won the day")
      and not bo.is_visible("Play another day")
    ann.click("Play another day")
    expect becomes_true(2s, () => bo.address() == "/corners/{scene.id}/days/2")
  })
}

test "the first screen says where it's your turn, and leads there" {
  play(() => {
    scene = started(["ann", "bo"])
    (first, second) = (scene.seated[0].open_tab("/"), scene.seated[1].open_tab("/"))
    expect first.texts(css(".corner-card .badge")) == ["Your turn"]
    expect second.texts(css(".corner-card .badge")) == ["Day 1 is under way"]
    first.click("Market Square")
    expect first.address() == "/corners/{scene.id}/days/1"
    scene.play_to_the_end()
    expect becomes_true(2s, () => second.texts(css(".corner-card .badge")) == ["1 day played"])
  })
}

test "a newcomer can play a first day by the steps in README.md" {
  set_time_limit(2m)
  play(() => {
    tab = open_tab("/")
    join_by_form(tab, "ann")
    tab.type("Name your corner", "Dock")
    for button in [
      "Open a corner", "Add Penny Pip", "Add Steady Marlo", "Lunch hour", "Start the day",
    ] {
      tab.click(button)
    }

    for _ in 0..3 {
      expect becomes_true(10s, () => tab.count(css(".act-card:enabled")) == 3)
      tab.click(css(".act-card:first-child"))
    }

    expect becomes_true(10s, () => tab.is_visible("Play another day"))
    expect tab.count(css(".diary li")) == 9
  })
}
