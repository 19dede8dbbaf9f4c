// These play through the page, and check what it shows against a score sheet that the test keeps
// for itself. The sheet learns only who is in the line, and shares no code with the game.
import test_tabs { BrowserTab, css }
import server/scenarios { becomes_true, move_clock, wait }
import ./days
import ./main { play, play_with_a_steady_server }
import ./scene_helpers { gathered, open_tabs, scene_of, started }
import ./stand_in

with scenarios, test_tabs

const acts: [Str] = ["juggling", "music", "magic"]

data Fan { favorite: Text, purse: Int, has_seen: List<Text> = [] }

data Sheet {
  ring: List<Fan> = [],
  coins: List<Int> = [0, 0, 0],
  hats: List<Int> = [0, 0, 0],
  shared: List<Int> = [0, 0, 0],
}

fn line_on(tab: BrowserTab) -> List<Fan> {
  tab.texts(css(".line .description")).map(text => {
    ["Likes", favorite, "has", purse, ..] =
      text.replace(",", "").words().list() else panic("odd words")
    Fan { favorite, purse: purse.to_int() else panic("no purse") }
  })
}

fn worth(fans: [Fan]) -> Int { fans.sum(fan => fan.purse) }

fn in_coins(count: Int) -> Text {
  if count == 1 { "1 coin" } else { "{count} coins" }
}

fn Fan.times(self, act: Str) -> Int { @has_seen.count(seen => seen == act) }

fn Fan.description(self) -> Text {
  seen =
    acts.filter(act => @times(act) > 0).map(act => "{act} {["once", "twice"][@times(act) - 1]}")
  "Likes {@favorite}, has {in_coins(@purse)}, has seen {seen.join(" and ")}"
}

// Checks a card's forecast, and plays it.
fn Sheet.perform(edit self, tab: BrowserTab, act: Str) {
  drawn = line_on(tab).filter(fan => fan.favorite == act)
  lost = @ring.filter(fan => fan.times(act) == 2)
  card = ".act-card.act-{act}"
  expect tab.texts(css("{card} .draws"))[0]
    == if drawn.is_empty() {
      "Draws nobody"
    } else {
      "Draws {drawn.size}: +{in_coins(worth(drawn))}"
    }

  expect tab.texts(css("{card} .loses")).first()
    == if lost.is_empty() { none } else { "Loses {lost.size}: −{in_coins(worth(lost))}" }

  tab.click(css("{card}:not({card} ~ {card})"))
  caption = copy tab.texts(css(".latest p"))[0]
  expect caption.contains("drew nobody") == drawn.is_empty()
  expect caption.ends_with("left with {in_coins(worth(lost))}.") == not lost.is_empty()
  @ring = @ring.filter(fan => fan.times(act) < 2) + drawn
  for edit fan in @ring { fan.has_seen.push(act) }
}

fn Sheet.pass_hat(edit self, tab: BrowserTab, seat: Int, names: [Text]) {
  (half, before) = (worth(@ring) / 2, (seat + 2) % 3)
  expect tab.texts(css(".hat .forecast span"))
    == ["{worth(@ring) - half} for you", "{half} for {names[before]}"]
  expect tab.texts(css(".busker small"))[before] == "Would get half"
  tab.click(css(".hat"))
  expect tab.texts(css(".latest p"))[0]
    .ends_with("{worth(@ring) - half} to {names[seat]} and {half} to {names[before]}.")
  @coins[seat] += worth(@ring) - half
  @coins[before] += half
  @shared[before] += half
  @hats[seat] += 1
  @ring.clear()
}

fn Sheet.check(self, tab: BrowserTab) {
  expect tab.texts(css(".ring .description")).sorted()
    == @ring.map(fan => fan.description()).sorted()
  expect tab.count(css(".ring .tally .times-2"))
    == @ring.sum(fan => acts.count(act => fan.times(act) == 2))
  expect tab.texts(css(".ring .purse")).sorted() == @ring.map(fan => "{fan.purse}").sorted()
  people = if @ring.size == 1 { "1 person" } else { "{@ring.size} people" }
  expect tab.texts(css(".crowd"))
    == [if @ring.is_empty() { "Nobody" } else { "{people} with {in_coins(worth(@ring))}" }]
  expect tab.texts(css(".busker .coin")) == @coins.map(count => "{count}")
  expect line_on(tab).size == 6
  everyone = @ring + line_on(tab)
  for act in acts {
    expect tab.count(css(".figure.act-{act}")) == everyone.count(fan => fan.favorite == act)
    expect tab.count(css(".tired-of-{act}")) == @ring.count(fan => fan.times(act) == 2)
  }
}

fn Sheet.check_results(self, tab: BrowserTab, names: [Text]) {
  richest_first = [0, 1, 2].sorted_by(seat => -@coins[seat])
  rows = richest_first.map(seat => {
    place = 1 + (richest_first.find_where(other => @coins[other] == @coins[seat]) else never)
    "{place} {names[seat]} {@hats[seat]} {@coins[seat] - @shared[seat]} {@shared[seat]} {@coins[seat]}"
  })

  expect tab.texts(css(".results tbody td")).chunks(6).map(cells => cells.join(" ")) == rows
  headline = copy tab.texts(css(".results h2"))[0]
  expect headline.starts_with(names[richest_first[0]])
  for seat, name in names {
    is_named = headline.replace(",", "").words().list().has(name)
    expect is_named == (@coins[seat] == @coins[richest_first[0]])
  }

  summary = copy tab.texts(css(".results hgroup p"))[0]
  expect summary.starts_with("The best takings were {in_coins(@coins[richest_first[0]])}.")
  expect summary.contains("went home with {in_coins(worth(@ring))}") == not @ring.is_empty()
}

test "three friends play a whole day, and every screen agrees with the score sheet" {
  set_time_limit(5m)
  play(() => {
    scene = started(["ann", "bo", "cy"], length: :morning)
    (tabs, names) = (open_tabs(scene), scene.board().buskers.map(busker => busker.name))
    var sheet = Sheet {}
    for turn in 0..15 {
      (seat, next) = (turn % 3, (turn + 1) % 3)
      expect tabs[next].is_visible("It's {names[seat]}'s turn.")
        and tabs[next].is_disabled(css(".hat"))
      expect tabs[next].count(css(".act-card:disabled")) == 3
      expect tabs[seat].is_disabled(css(".hat")) == sheet.ring.is_empty()
      expect tabs[seat].texts(css(".busker strong")).filter(name => name.ends_with("(you)"))
        == ["{names[seat]} (you)"]
      expect tabs[seat].is_visible("Day 1 · Round {turn / 3 + 1} of 5")
      expect tabs[seat].title().starts_with("Your turn")
        and not tabs[next].title().starts_with("Your")
      expect tabs[seat].has_text(css(".prompt"), "You have the last turn.") == (turn == 14)
      cards = tabs[seat].texts(css(".act-card strong")).map(label => label.lower_ascii())
      expect cards == scene.board(seat).my_cards.map(card => Text(card.name))

      // Seven acts in a row are all but sure to send someone away, and an odd hat shows which
      // half is whose.
      if turn >= 7 and (worth(sheet.ring) % 2 == 1 or (turn == 12 and not sheet.ring.is_empty())) {
        sheet.pass_hat(tabs[seat], seat, names)
      } else {
        sheet.perform(tabs[seat], cards[0])
      }

      wait(1s)
      for tab in tabs { sheet.check(tab) }
      diary = tabs[next].texts(css(".diary p"))
      expect diary.size == turn + 1 and diary[0].starts_with(names[seat])
    }

    expect tabs[0].is_visible("Day 1 · Sunset") and tabs[0].count(css(".act-card")) == 0
    sheet.check_results(tabs[0], names)
  })
}

test "the host starts the day, and everyone who is waiting is taken to the street" {
  play(() => {
    (id, people) = gathered(["ann", "bo"])
    (ann, bo) = (people[0].open_tab("/corners/{id}"), people[1].open_tab("/corners/{id}"))
    expect bo.is_visible("Waiting for ann to start the day.") and not bo.is_visible("Start the day")
    ann.click("Start the day")
    street = "/corners/{id}/days/1"
    expect becomes_true(2s, () => ann.address() == street and bo.address() == street)
    expect bo.count(css(".act-card")) == 3 and bo.is_disabled(css(".hat"))

    bo.click("Back to the corner")
    expect bo.is_visible("Day 1 is under way.") and bo.address() == "/corners/{id}"
  })
}

test "a hat is passed once, whatever the network does" {
  play(() => {
    scene = started(["ann", "bo"])
    scene.draw_a_crowd()
    (takings, turns) = (scene.ring_coins(), scene.board().turns.size)
    tab = open_tabs(scene)[scene.current_seat()]
    tab.set_network(each(:lost_request(1), :lost_reply(1), :repeat(5s)))
    tab.click(css(".hat"))
    wait(45s)
    expect scene.board().turns.size == turns + 1
    expect scene.board().buskers.sum(busker => busker.coins) == takings
  })
}

test "someone whose other device has just moved is told so" {
  play(() => {
    scene = started(["ann", "bo"])
    tab = open_tabs(scene)[0]
    tab.set_network(:late_request(2s))
    tab.click(css(".act-card:first-child"))
    scene.perform()
    expect becomes_true(10s, () => tab.is_visible("That turn has already been played."))
    expect scene.board().turns.size == 1
  })
}

test "the clock counts down, and someone who misses it can come back from their break" {
  play(() => {
    scene = started(["ann", "bo"])
    tab = open_tabs(scene)[0]
    wait(100s)
    expect tab.has_text(css(".countdown"), "3:2") or tab.has_text(css(".countdown"), "3:1")
    wait(201s)
    expect tab.has_text(css(".day-banner"), "You're on a break.")
    expect tab.texts(css(".busker small"))[0].ends_with("On a break")
    tab.click("I'm back")
    scene.perform()
    wait(1m)
    expect tab.has_text(css(".prompt"), "Your turn.")
    tab.click("Take a break")
    expect becomes_true(5s, () => scene.board().turns.size == 3)
  })
}

test "the countdown comes back after the connection drops just as a day starts" {
  play(() => {
    (id, people) = gathered(["ann", "bo"])
    tab = people[1].open_tab("/corners/{id}")
    tab.set_network(:lost_request(100), only: "stand_in/time")
    _ = people[0].send(Server.days.start(id))
    wait(40s)
    tab.set_network(:ok)
    wait(25s)
    expect tab.has_text(css(".countdown"), "3:5")
  })
}

fn time_left_on(tab: BrowserTab) -> Duration? {
  shown = copy try tab.texts(css(".countdown")).first()
  [minutes, seconds, "left"] = shown.replace(":", " ").words().list() else panic("odd words")
  1m * (minutes.to_int() else panic("no minutes"))
    + 1s * (seconds.to_int() else panic("no seconds"))
}

test "whatever the network does, the countdown never promises too much, and is soon right" {
  set_time_limit(2m)
  play(() => {
    (id, people) = gathered(["ann", "bo"])
    tab = people[1].open_tab("/corners/{id}")
    tab.set_network(
      each(
        :lost_request(1),
        :lost_request(100),
        :lost_reply(1),
        :lost_reply(100),
        :late_request(1900ms),
        :late_request(10s),
        :late_reply(1900ms),
        :late_reply(10s),
      ),
      only: "stand_in/time",
    )
    number = people[0].send(Server.days.start(id))
    due = people[0].send(Server.board.show(id, number)).open_turn?.due else never

    // It's rounded up to a second, and drawn twice in each.
    for second in 0..60 {
      wait(1s)
      if second == 40 { tab.set_network(:ok) }
      if time_left_on(tab) is some(left) { expect left <= due - Clock.now() + 1500ms }
    }

    expect time_left_on(tab) is some(left) and left >= due - Clock.now() - 1s
  })
}

test "the countdown is right again five seconds after the device's clock is changed" {
  set_time_limit(2m)
  change = each(-2m, 1h, -1h)
  play_with_a_steady_server(() => {
    (id, people) = gathered(["ann", "bo", "cy"], pace: :brisk)
    _ = people[0].send(Server.days.start(id))
    scene = scene_of(id, people)
    move_clock(2m)
    tab = people[1].open_tab("/corners/{id}/days/1")
    wait(2s)
    scene.perform()
    move_clock(change)
    wait(5s)
    expect time_left_on(tab) is some(left) and 24s <= left <= 26s
    scene.perform()
    wait(500ms)
    expect time_left_on(tab) == 30s

    wait(29s)
    expect scene.board().turns.size == 2
    wait(1s)
    expect scene.board().turns.size == 3
  })
}

test "a turn never starts with more than its time, wherever it falls between two ticks" {
  play(() => {
    scene = started(["ann", "bo"], length: :morning)
    tab = open_tabs(scene)[0]
    for turn in 0..9 {
      wait(2s + 70ms * turn)
      scene.perform()
      expect becomes_true(1s, () => tab.count(css(".diary li")) == turn + 1)
      expect time_left_on(tab) == 5m
    }
  })
}

// Each says how far the clock is moved, and how long it is until the next.
type ClockChanges = List<(Int, u8)> where it.size <= 4

test "however the device's clock is changed, the countdown never promises too much, and is soon right" (
  changes: ClockChanges,
  lag_ms: u8,
) {
  set_time_limit(2m)
  play_with_a_steady_server(() => {
    scene = started(["ann", "bo"])
    due = scene.board().open_turn?.due else never
    tab = open_tabs(scene)[0]
    tab.set_network(:late_reply(1ms * lag_ms), only: "stand_in/time", optional: true)
    for (change, pause) in changes {
      move_clock(1ms * (change % 86_400_000))
      wait(4ms * pause)
      if time_left_on(tab) is some(left) {
        expect left <= due - scene.host.send(Server.stand_in.time()) + 1500ms
      }
    }

    wait(5s)
    true_left = due - scene.host.send(Server.stand_in.time())
    expect time_left_on(tab) is some(left) and true_left - 1s <= left <= true_left + 1500ms
  })
}

// A sleeping device's date moves on with the server's, while its monotonic clock may stand still.
test "the countdown doesn't give back the time that a device has slept, even if it wakes offline" {
  play(() => {
    tab = open_tabs(started(["ann", "bo"]))[0]
    wait(2s)
    tab.set_network(:offline)
    move_clock(2m)
    wait(1s)
    expect (time_left_on(tab) else 0s) <= 178s
    tab.set_network(:ok)
    wait(5s)
    expect time_left_on(tab) is some(left) and 171s <= left <= 173s
  })
}

test "there's no countdown for a turn that the server is about to take" {
  play(() => {
    scene = started(["ann", "bo"])
    tab = open_tabs(scene)[0]
    scene.seated[1].send(Server.stand_in.set_on_break(scene.id, 1, true))
    expect becomes_true(2s, () => tab.count(css(".countdown")) == 1)
    scene.perform()
    wait(2s)
    expect tab.has_text(css(".prompt"), "It's ") and tab.count(css(".countdown")) == 0
  })
}

test "a hidden tab's title says when it's your turn" {
  play(() => {
    scene = started(["ann", "bo"])
    tab = open_tabs(scene)[1]
    tab.hide()
    scene.perform()
    expect becomes_true(10s, () => tab.title() == "Your turn · Market Square · Pass the Hat")
  })
}
