// Sitting out without leaving the corner.
import tasks
import test_tabs { BrowserTab, css }
import server/backend { fake_user }
import server/scenarios { TestClient, becomes_true, kill }
import ../share/corner { HouseBusker }
import ../share/street
import ../share/turn { Move }
import ./account { joined }
import ./board
import ./corners
import ./days
import ./festivals
import ./history
import ./lobby
import ./main { play }
import ./patter
import ./scene_helpers {
  at_a_festival, code_of, gathered, id_of, let_the_day_go_by, scene_of, started,
}
import ./stand_in
import ./state_helpers { pier, pier_with, state_with }
import ./takeover

with scenarios

fn sit_out(person: TestClient, id: Str) { person.send(Server.lobby.set_sitting_out(id, true)) }
fn deal_in(person: TestClient, id: Str) { person.send(Server.lobby.set_sitting_out(id, false)) }

fn who_sits_out(viewer: TestClient, id: Str) -> List<Text> {
  viewer.send(Server.lobby.show(id)).people.filter(it => it.is_sitting_out).map(it => copy it.name)
}

test "sitting out is each person's own choice, for one corner, and outlasts a restart" {
  play(() => {
    (id, people) = gathered(["ann", "bo", "cy"])
    [ann, bo, cy] = people else never
    other_id = ann.send(Server.corners.open("The Pier"))
    sit_out(ann, id)
    deal_in(bo, id)
    kill()
    scenarios.start([])
    for viewer in people { expect who_sits_out(viewer, id) == ["ann"] }
    expect who_sits_out(ann, other_id) == []
    expect ann.send(Server.corners.mine()).map(it => it.is_sitting_out) == [false, true]
    expect bo.send(Server.corners.mine()).map(it => it.is_sitting_out) == [false]

    sit_out(cy, id)
    deal_in(ann, id)
    expect who_sits_out(bo, id) == ["cy"]
  })
}

test "an outsider who asks to sit out is answered as if there were no such corner" {
  play(() => {
    ((id, people), di) = (gathered(["ann"]), joined("di"))
    gone_id = people[0].send(Server.corners.open("The Pier"))
    people[0].send(Server.corners.leave(gone_id, is_last: true))
    for choice in [true, false] {
      real = di.post_call(Server.lobby.set_sitting_out(id, choice))
      gone = di.post_call(Server.lobby.set_sitting_out(gone_id, choice))
      expect real.status() == 404 and gone.status() == 404 and real.body == gone.body
    }
  })
}

test "two people who each ask from two tabs at once are both sitting out" {
  play(() => {
    (id, people) = gathered(["ann", "bo", "cy"])
    asking = Server.lobby.set_sitting_out(id, true)
    simulate(only: [], () => {
      replies = tasks.map_index(4, i => people[1 + i % 2].post_call(asking))
      expect replies.all(reply => reply.status() == 200)
      expect who_sits_out(people[0], id) == ["bo", "cy"]
      deal_in(people[2], id)
      expect who_sits_out(people[0], id) == ["bo"]
    })
  })
}

test "someone who is sitting out fills a place, and isn't sitting out once they've come back" {
  play(() => {
    (id, people) = gathered(["ann", "bo", "cy"])
    [ann, _, cy] = people else never
    sit_out(cy, id)
    for busker in HouseBusker.all { ann.send(Server.lobby.add_house_busker(id, busker)) }
    expect joined("di").send(Server.corners.join(code_of(ann, id))) fails e
      and e.message == "That corner is full."
    if each(true, false) {
      cy.send(Server.corners.leave(id))
    } else {
      ann.send(Server.corners.remove_person(id, id_of(ann, id, "cy")))
    }

    _ = cy.send(Server.corners.join(code_of(ann, id)))
    expect who_sits_out(cy, id) == []
  })
}

test "someone who is sitting out can take over, and both hosts go on sitting out" {
  play(() => {
    (id, people) = gathered(["ann", "bo", "cy"])
    [ann, _, cy] = people else never
    sit_out(ann, id)
    sit_out(cy, id)
    cy.send(Server.takeover.ask(id))
    scenarios.wait(169h)
    expect cy.send(Server.lobby.show(id)).is_host and who_sits_out(cy, id) == ["cy", "ann"]
  })
}

// The store gives a row that was saved without a field that field's default, as `pier_with`
// does.
test "nobody is sitting out on a corner that an earlier release saved" {
  shown = lobby.show(fake_user("a"), state_with(pier_with(["a", "b"])), pier)
  expect shown.line_up_size == 2 and shown.people.all(person => not person.is_sitting_out)
}

// ## Who plays

fn seated_on(viewer: TestClient, id: Str, number: Int) -> List<Text> {
  viewer.send(Server.board.show(id, number)).buskers.map(it => copy it.name).sorted()
}

fn days_played(viewer: TestClient, id: Str) -> List<Text> {
  viewer.send(Server.history.show(id)).records.map(it => "{it.name} {it.days}").sorted()
}

test "someone who is sitting out watches the day and talks, and it doesn't count for them" {
  play(() => {
    (id, people) = gathered(["ann", "bo", "cy"])
    [ann, _, cy] = people else never
    sit_out(cy, id)
    ann.send(Server.lobby.set_length(id, :lunch_hour))
    expect seated_on(cy, id, ann.send(Server.days.start(id))) == ["ann", "bo"]
    (scene, watched) = (scene_of(id, people[..2]), cy.send(Server.board.show(id, 1)))
    expect watched.onlookers.size == 6 and watched.my_seat is none and watched.my_cards.is_empty()
    expect cy.send(scene.move(:perform(:music))) fails e and e.message == "It isn't your turn."
    cy.send(Server.patter.say(id, "Bravo"))
    expect ann.send(Server.patter.list(id)).map(it => copy it.name) == ["cy"]
    scene.play_to_the_end()
    expect scene.board().turns.size == 6 and days_played(cy, id) == ["ann 1", "bo 1"]
  })
}

test "someone who is dealt in during a day goes on watching it, and plays in the next" {
  play(() => {
    (id, people) = gathered(["ann", "bo", "cy"])
    [ann, _, cy] = people else never
    sit_out(cy, id)
    _ = ann.send(Server.days.start(id))
    let_the_day_go_by()
    kill()
    scenarios.start([])
    expect seated_on(cy, id, ann.send(Server.days.start(id))) == ["ann", "bo"]
    watched = cy.send(Server.board.show(id, 2))
    deal_in(cy, id)
    expect cy.send(Server.board.show(id, 2)) == watched and watched.my_seat is none
    let_the_day_go_by()
    expect seated_on(cy, id, ann.send(Server.days.start(id))) == ["ann", "bo", "cy"]
  })
}

test "someone who sits out on their own turn plays the day to its end, and misses the next" {
  play(() => {
    scene = started(["ann", "bo", "cy"])
    id = copy scene.id
    scene.draw_a_crowd()
    scene.seated[scene.current_seat()].send(scene.move(:pass_hat))
    while scene.board().buskers[scene.current_seat()].name != "bo" { scene.perform() }
    (seat, boards) = (scene.current_seat(), [0, 1, 2].map(at => scene.board(at)))
    scenarios.wait(1m)  // so that it would show if his clock started again
    sit_out(scene.seated[seat], id)
    expect [0, 1, 2].map(at => scene.board(at)) == boards
    expect not scene.board().buskers[seat].is_on_break
    expect scene.seated[seat].send(Server.corners.mine())[0].activity is :your_turn
    scene.play_to_the_end()
    expect days_played(scene.host, id) == ["ann 1", "bo 1", "cy 1"]
    expect seated_on(scene.host, id, scene.host.send(Server.days.start(id))) == ["ann", "cy"]
  })
}

test "starting takes two buskers who aren't sitting out, and a house busker counts" {
  play(() => {
    (id, people) = gathered(["ann", "bo", "cy"])
    ann = people[0]
    for guest in people[1..] { sit_out(guest, id) }
    expect ann.send(Server.days.start(id)) fails e
      and e.message.starts_with("A day needs two buskers who aren't sitting out.")
    expect ann.send(Server.festivals.start(id)) fails e
      and e.message.starts_with("A festival needs two buskers who aren't sitting out.")

    ann.send(Server.lobby.add_house_busker(id, :pip))
    _ = ann.send(Server.festivals.start(id))
    festival = ann.send(Server.lobby.show(id)).festival else never
    expect festival.orders.size == 2
    expect festival.standings.entrants.map(it => copy it.name).sorted() == ["Penny Pip", "ann"]
  })
}

test "a host who is sitting out sets the day and starts it, even for house buskers alone" {
  guests = each(["bo", "cy"][..], [])
  play(() => {
    (id, people) = gathered(["ann"] + guests)
    ann = people[0]
    sit_out(ann, id)
    if guests.is_empty() {
      for busker in [HouseBusker.pip, :zora] { ann.send(Server.lobby.add_house_busker(id, busker)) }
    }

    ann.send(Server.lobby.set_length(id, :afternoon))
    watched = ann.send(Server.board.show(id, ann.send(Server.days.start(id))))
    expect watched.rounds == 8 and watched.my_seat is none and watched.my_cards.is_empty()
    let_the_day_go_by()
    expect days_played(ann, id)
      == if guests.is_empty() { ["Penny Pip 1", "Zora the Great 1"] } else { ["bo 1", "cy 1"] }
  })
}

test "a festival keeps its line-up, whoever sits out or is dealt in meanwhile" {
  play(() => {
    (id, people) = gathered(["ann", "bo", "cy"])
    [ann, bo, cy] = people else never
    sit_out(cy, id)
    _ = ann.send(Server.festivals.start(id))
    let_the_day_go_by()
    for entrant in [copy ann, copy bo] { sit_out(entrant, id) }
    deal_in(cy, id)
    ann.send(Server.festivals.start_day(id, 2))
    expect seated_on(cy, id, 2) == ["ann", "bo"]
    expect on_a_break(bo, id, 2) == ["ann", "bo"]
    let_the_day_go_by()
    deal_in(ann, id)
    expect seated_on(cy, id, ann.send(Server.days.start(id))) == ["ann", "cy"]
  })
}

test "someone who sits out just as the day starts has either no seat or an ordinary one" {
  play(() => {
    (id, people) = gathered(["ann", "bo", "cy"])
    simulate(only: [], () => {
      replies = tasks.map_index(2, i => if i == 0 {
        people[0].post_call(Server.days.start(id))
      } else {
        people[2].post_call(Server.lobby.set_sitting_out(id, true))
      })

      expect replies.all(reply => reply.status() == 200) and who_sits_out(people[0], id) == ["cy"]
      day = people[2].send(Server.board.show(id, 1))
      expect (day.buskers.size, day.my_cards.size)
        == if day.my_seat is none { (2, 0) } else { (3, 3) }
      expect day.buskers.all(it => not it.is_on_break)
    })
  })
}

// ## In a festival

fn on_a_break(viewer: TestClient, id: Str, number: Int) -> List<Text> {
  buskers = viewer.send(Server.board.show(id, number)).buskers
  buskers.filter(it => it.is_on_break).map(it => copy it.name).sorted()
}

// Ann and Bo play a day to its end, and pass the hat whenever they can just after Cy's act. Returns
// the coins that Cy should have from that.
fn play_around_cy(people: [TestClient], id: Str, number: Int) -> Int {
  var owed = 0
  loop {
    day = people[0].send(Server.board.show(id, number))
    turn = day.open_turn else return owed
    mover = ["ann", "bo"].find(day.buskers[turn.seat].name) else {
      scenarios.wait(2500ms)
      expect people[0].send(Server.board.show(id, number)).turns == day.turns
      scenarios.wait(1s)
      turns = people[0].send(Server.board.show(id, number)).turns
      expect turns.size == day.turns.size + 1 and turns.last()?.outcome is some(:performed(_, _))
      continue
    }

    takings = street.coins_in_ring(day.onlookers.map(it => it.person))
    is_after_cy = turn.partner is some(seat) and day.buskers[seat].name == "cy"
    var move = Move.perform(people[mover].send(Server.board.show(id, number)).my_cards[0])
    if is_after_cy and takings > 0 { (move, owed) = (:pass_hat, owed + takings / 2) }
    people[mover].send(Server.days.take_turn(id, number, day.turns.size, move))
  }
}

test "nobody waits for an entrant who is sitting out, who keeps their seat and still earns" {
  set_time_limit(2m)
  play(() => {
    (id, people) = gathered(["ann", "bo", "cy"], length: :lunch_hour, pace: :by_post)
    [ann, _, cy] = people else never
    _ = ann.send(Server.festivals.start(id))
    orders = ann.send(Server.lobby.show(id)).festival?.orders else never
    scene_of(id, people).play_to_the_end()
    sit_out(cy, id)
    kill()
    scenarios.start([])
    var earned = 0
    for number in 2..=3 {
      ann.send(Server.festivals.start_day(id, number))
      expect on_a_break(ann, id, number) == ["cy"]
      owed = play_around_cy(people, id, number)
      buskers = ann.send(Server.board.show(id, number)).buskers
      expect buskers.map(it => copy it.name) == orders[number - 1]
      expect buskers.first_where(it => it.name == "cy")?.coins == owed
      earned += owed
    }

    expect earned > 0 and days_played(ann, id) == ["ann 3", "bo 3", "cy 3"]
    expect seated_on(ann, id, ann.send(Server.days.start(id))) == ["ann", "bo"]
  })
}

type Comeback = deal_in | end_the_break | move

test "being dealt in doesn't end an entrant's break, and ending it doesn't deal them in" {
  set_time_limit(2m)
  comeback = each(Comeback.all)
  play(() => {
    (id, people) = at_a_festival(["ann", "bo", "cy"])
    [ann, _, cy] = people else never
    scene_of(id, people).perform()
    first_day = cy.send(Server.board.show(id, 1))
    sit_out(cy, id)
    expect cy.send(Server.board.show(id, 1)) == first_day and on_a_break(ann, id, 1) == []
    let_the_day_go_by()
    ann.send(Server.festivals.start_day(id, 2))
    expect on_a_break(ann, id, 2) == ["cy"]

    second_day = cy.send(Server.board.show(id, 2))
    match comeback {
      :deal_in => {
        deal_in(cy, id)
        expect cy.send(Server.board.show(id, 2)) == second_day
      }
      :end_the_break => cy.send(Server.stand_in.set_on_break(id, 2, false))
      :move => for turn in 0..=(second_day.my_seat else never) {
        mover =
          people.first_where(it => it.send(Server.board.show(id, 2)).my_seat == turn) else never
        card = mover.send(Server.board.show(id, 2)).my_cards[0]
        mover.send(Server.days.take_turn(id, 2, turn, :perform(card)))
      }
    }

    is_dealt_in = comeback is :deal_in
    expect on_a_break(ann, id, 2) == if is_dealt_in { ["cy"] } else { [] }
    expect who_sits_out(ann, id) == if is_dealt_in { [] } else { ["cy"] }
    let_the_day_go_by()
    ann.send(Server.festivals.start_day(id, 3))
    expect on_a_break(ann, id, 3) == if is_dealt_in { [] } else { ["cy"] }
  })
}

test "stand-ins play a day that every entrant sits out, and one who rejoins is back for the next" {
  play(() => {
    (id, people) = at_a_festival(["ann", "bo", "cy"])
    [ann, _, cy] = people else never
    let_the_day_go_by()
    for person in people { sit_out(person, id) }
    ann.send(Server.festivals.start_day(id, 2))
    scenarios.wait(28s)
    day = ann.send(Server.board.show(id, 2))
    expect day.turns.size == 9 and day.buskers.all(it => it.coins == 0 and not it.has_won)

    cy.send(Server.corners.leave(id))
    _ = cy.send(Server.corners.join(code_of(ann, id)))
    ann.send(Server.festivals.start_day(id, 3))
    expect who_sits_out(ann, id) == ["ann", "bo"] and on_a_break(ann, id, 3) == ["ann", "bo"]
  })
}

test "an entrant who sits out just as a day starts keeps their seat, and changes nobody else's break" {
  play(() => {
    (id, people) = at_a_festival(["ann", "bo", "cy"])
    let_the_day_go_by()
    sit_out(people[1], id)
    simulate(only: [], () => {
      replies = tasks.map_index(2, i => if i == 0 {
        people[0].post_call(Server.festivals.start_day(id, 2))
      } else {
        people[2].post_call(Server.lobby.set_sitting_out(id, true))
      })

      expect replies.all(reply => reply.status() == 200)
      expect seated_on(people[0], id, 2) == ["ann", "bo", "cy"]
      expect on_a_break(people[0], id, 2).filter(name => name != "cy") == ["bo"]
    })
  })
}

// ## Through the page

test "everyone sees who sits out, and they watch until the day after they're dealt in"
    with test_tabs {
  set_time_limit(2m)
  play(() => {
    (id, people) = gathered(["ann", "bo", "cy"])
    tabs = people.map(person => person.open_tab("/corners/{id}"))
    [ann, bo, cy] = tabs else never
    expect tabs.all(tab => tab.is_visible("Sit out") and not tab.is_visible(css("main .alert")))
    cy.click("Sit out")
    scenarios.wait(2s)
    for tab in tabs {
      expect tab.texts(css(".troupe li:nth-child(3) .badge")) == ["Sitting out"]
      expect tab.texts(css(".troupe .badge")) == ["Host", "Sitting out"]
      expect tab.has_text(css("main .alert"), "It's a better game with three.")
    }

    expect tabs.map(tab => tab.is_visible("Deal me in")) == [false, false, true]
    for tab in [copy bo, copy cy] { tab.visit("/") }
    expect cy.is_visible("You're sitting out") and not bo.is_visible("You're sitting out")
    bo.close()
    cy.click("Market Square")

    ann.click("Start the day")
    expect becomes_true(2s, () => cy.address() == "/corners/{id}/days/1")
    expect cy.count(css(".line .body")) == 6 and cy.count(css(".act-card, .hat")) == 0
    expect cy.has_text(css(".moves"), "You're sitting out, so you're only watching.")
    cy.click("Back to the corner")
    cy.click("Deal me in")
    expect cy.texts(css(".troupe .badge")) == ["Host"]
    cy.click("Go to the street")
    expect cy.is_visible("You're watching this day, and will play in the next.")

    scene_of(id, people[..2]).play_to_the_end()
    scenarios.wait(2s)
    ann.click("Play another day")
    expect becomes_true(2s, () => cy.count(css(".act-card")) == 3)
  })
}

test "a player who sits out is told that they play on, and is still told of their turn"
    with test_tabs {
  set_time_limit(2m)
  play(() => {
    scene = started(["ann", "bo", "cy"])
    tab = scene.seated[0].open_tab("/corners/{scene.id}")
    tab.click("Sit out")
    expect tab.is_visible("You're still in this day, and will sit out once it's over.")
    tab.click("Leave the corner")
    expect tab.has_text(css("dialog"), "A stand-in will play your cards for the rest of the day.")
    tab.visit("/")
    expect tab.texts(css(".corner-card .badge")) == ["Your turn"]
    scene.perform()
    expect badges(tab) == ["Day 1 is under way", "Sitting out after this day"]

    scene.play_to_the_end()
    expect badges(tab) == ["1 day played", "You're sitting out"]
    tab.visit("/corners/{scene.id}")
    expect tab.is_visible("You'll be left out of new days and festivals.")
    tab.click("Leave the corner")
    expect tab.is_visible("You'll need an invitation to come back.")
  })
}

test "an entrant who sits out is told that a stand-in will play their later days" with test_tabs {
  play(() => {
    (id, people) = at_a_festival(["ann", "bo"])
    let_the_day_go_by()
    tab = people[1].open_tab("/corners/{id}")
    tab.click("Sit out")
    expect tab.is_visible(
      "You're still in this festival, and will sit out once it has ended. A stand-in will play your cards on any later days."
    )
    tab.click("How to play")
    expect tab.has_text(css("dialog"), "start each later day on a break, so a stand-in will play")
  })
}

fn badges(tab: BrowserTab) -> List<Text> {
  scenarios.wait(2s)
  tab.texts(css(".corner-card .badge"))
}

test "an entrant's card says that they sit out after the festival, until it has ended"
    with test_tabs {
  set_time_limit(2m)
  is_called_off = each(true, false)
  play(() => {
    ((id, people), di) = (at_a_festival(["ann", "bo", "cy"]), joined("di"))
    [ann, _, cy] = people else never
    _ = di.send(Server.corners.join(code_of(ann, id)))
    for person in [copy cy, copy di] { sit_out(person, id) }
    (entrant, latecomer, scene) = (cy.open_tab("/"), di.open_tab("/"), scene_of(id, people))
    for busker in scene.board().buskers {
      expect badges(entrant)
        == if busker.name == "cy" {
          ["Your turn"]
        } else {
          ["Day 1 is under way", "Sitting out after this festival"]
        }

      expect badges(latecomer) == ["Day 1 is under way", "You're sitting out"]
      scene.perform()
    }

    scene.play_to_the_end()
    expect badges(entrant) == ["1 day played", "Sitting out after this festival"]
    expect badges(latecomer) == ["1 day played", "You're sitting out"]
    if is_called_off {
      ann.send(Server.festivals.call_off(id, 1))
    } else {
      for number in 2..=3 {
        ann.send(Server.festivals.start_day(id, number))
        let_the_day_go_by()
      }
    }

    for tab in [entrant, latecomer] { expect badges(tab)[1..] == ["You're sitting out"] }
  })
}

test "the host is told why nothing can start, with one busker left or none" with test_tabs {
  set_time_limit(2m)
  play(() => {
    (id, people) = gathered(["ann", "bo", "cy"])
    _ = people[0].send(Server.days.start(id))
    let_the_day_go_by()
    for guest in people[1..] { sit_out(guest, id) }
    reason = "A day needs two buskers who aren't sitting out."
    tab = people[0].open_tab("/corners/{id}/days/1")
    tab.click("Play another day")
    expect tab.has_text(css("#notices"), reason)

    tab.click("To the corner")
    for button in ["Sit out", "Deal me in"] {
      expect tab.has_text(css("main .alert"), reason) and tab.is_visible("3 of 6")
      expect tab.is_disabled("Start the day") and tab.is_disabled("Start a festival")
      tab.click(button)
    }

    tab.click("Add Penny Pip")
    expect tab.has_text(css("main .alert"), "It's a better game with three.")
    tab.click("Start a festival")
    expect becomes_true(2s, () => tab.has_text(css(".top > header"), "Day 1 of 2"))
  })
}
