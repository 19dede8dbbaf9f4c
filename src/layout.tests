// Where things are on the screen, and whether they fit, from a phone to a desktop.
import test_tabs { BrowserTab, css, open_blank_tab }
import server/scenarios { TestClient, wait }
import ../share/corner { HouseBusker }
import ../share/street { Act }
import ../share/turn { Move }
import ./account { joined, sign_in_by_form, signed_in }
import ./board { Board }
import ./days
import ./festivals
import ./history
import ./lobby
import ./main { play }
import ./patter
import ./scene_helpers {
  Scene, at_a_festival, code_of, gathered, let_the_day_go_by, play_up_to_the_last_day, scene_of,
  started,
}
import ./takeover
import ./corners

with scenarios, test_tabs

// ## The order of the cards

fn card_with(heading: Str) -> Text { css("section.card", showing: heading) }

// Each of `parts` is below the one before it, in the same column, with no more than a gap between.
fn expect_column(tab: BrowserTab, parts: [Text]) {
  boxes = parts.map(part => tab.bounding_box(part))
  for at in 1..boxes.size {
    (above, below) = (boxes[at - 1], boxes[at])
    expect below.x == above.x and 0.0 < below.y - (above.y + above.height) <= 20.0
  }
}

fn expect_two_columns(tab: BrowserTab, left: [Text], right: [Text]) {
  expect_column(tab, left)
  expect_column(tab, right)
  (first, second) = (tab.bounding_box(left[0]), tab.bounding_box(right[0]))
  expect first.y == second.y and first.x + first.width < second.x
}

// The window is tall, since a hand that didn't fit would stick to the bottom of it.
const tall = 2_000

test "during a day, a phone has the score above the street, and the chat before the festival" {
  play(() => {
    (id, people) = at_a_festival(["Ann", "Bo", "Cy"])
    people[2].send(Server.takeover.ask(id))
    tab = people[0].open_tab("/corners/{id}/days/1")
    [title, request, order, street, hand, festival] = [
      "main header:has(h1)",
      ".takeover",
      "[aria-label=Buskers]",
      ".street",
      ".moves",
      ".festival",
    ].map(selector => css(selector)) else never
    (diary, chat) = (card_with("The day so far"), card_with("Patter"))
    tab.resize(390, tall)
    expect_column(tab, [title, request, order, street, hand, diary, chat, festival])
    tab.resize(1280, tall)
    expect_two_columns(tab, [street, hand, festival], [request, order, diary, chat])
  })
}

test "once a day is over, the results and the festival come before the street" {
  play(() => {
    (id, people) = at_a_festival(["Ann", "Bo", "Cy"])
    let_the_day_go_by()
    tab = people[0].open_tab("/corners/{id}/days/1")
    [order, results, festival, street] = [
      "[aria-label=Buskers]", ".results", ".festival", ".street",
    ].map(selector => css(selector)) else never
    (diary, chat) = (card_with("The day so far"), card_with("Patter"))
    tab.resize(390, tall)
    expect_column(tab, [order, results, festival, street, diary, chat])
    tab.resize(1280, tall)
    expect_two_columns(tab, [results, festival, street], [order, diary, chat])
  })
}

test "between a festival's days, the corner has its cards in one column or two" {
  play(() => {
    (id, people) = at_a_festival(["Ann", "Bo", "Cy"])
    let_the_day_go_by()
    tab = people[0].open_tab("/corners/{id}")
    left =
      ["Festival · Day 1 of 3", "After the festival", "Top of the bill", "Past days"].map(card_with)
    right = ["Buskers", "Invite your friends", "Patter"].map(card_with)
    expect tab.count(css("main .card")) == 7
    tab.resize(390, tall)
    expect_column(tab, left + right)
    tab.resize(1280, tall)
    expect_two_columns(tab, left, right)
  })
}

// ## The street
// On your turn, all that you decide by has to be in view at once, with nothing on top of it.

fn ring_size(day: Board) -> Int { day.onlookers.count(it => it.person.place is :in_ring(_)) }

fn ring_size_after(day: Board, act: Act) -> Int {
  day.onlookers.count(it => it.person.after_act(act).place is :in_ring(_))
}

// Plays festivals until the current busker has eight people in the ring, and a board that is
// wanted. Returns that day's number.
fn draw_eight(people: [TestClient], id: Str, is_wanted: fn(Board) -> Bool) -> Int {
  loop {
    corner = people[0].send(Server.lobby.show(id))
    number = corner.days_started + 1
    if corner.festival is none {
      _ = people[0].send(Server.festivals.start(id))
    } else {
      people[0].send(Server.festivals.start_day(id, number))
    }

    seated = people.sorted_by(person => person.send(Server.board.show(id, number)).my_seat else 0)
    for turn in 0..3 * people.size {
      mover = seated[turn % people.size]
      day = mover.send(Server.board.show(id, number))
      if ring_size(day) == 8 and is_wanted(day) { return number }
      act = day.my_cards.min_by(card => (ring_size_after(day, card) - 8).abs()) else never
      mover.send(Server.days.take_turn(id, number, turn, :perform(act)))
    }
  }
}

fn expect_all_in_view(tab: BrowserTab, width: Int) {
  hand = tab.bounding_box(css(".moves"))
  for (part, count) in [
    (".line .body", 6),
    (".ring .body", 8),
    (".ring .purse", 8),
    (".ring .tally", 8),
    (".act-card", 3),
    (".hat", 1),
    (".takeover", 1),
  ] {
    boxes = tab.bounding_boxes(css(part))
    expect boxes.size == count
    for box in boxes {
      expect box.x >= 0.0 and box.x + box.width <= F64(width)
      expect box.y >= 0.0 and box.y + box.height <= 800.0
      expect part == ".act-card" or part == ".hat" or not box.overlaps(hand)
    }
  }

  expect not tab.overflows_horizontally(css("html"))
}

fn opened_at(name: Str, address: Str, width: Int) -> BrowserTab {
  tab = open_blank_tab()
  tab.set_reduced_motion(true)  // so that nobody is still stepping into the ring
  if width < 640 { tab.add_touch_screen() }
  tab.resize(width, 800)
  tab.visit(address)
  sign_in_by_form(tab, name, "a-password")
  tab
}

test "the host sees the line, a ring of eight and her moves at once, with a request to take over" {
  set_time_limit(2m)
  width = each(1280, 390)
  play(() => {
    (id, people) = gathered(["ann", "bo", "cy"], length: :lunch_hour, pace: :by_post)
    people[2].send(Server.takeover.ask(id))
    number = draw_eight(people, id, day => day.buskers[day.my_seat else never].name == "ann")
    tab = opened_at("ann", "/corners/{id}/days/{number}", width)
    expect_all_in_view(tab, width)
    expect not tab.bounding_box(css(".latest")).overlaps(tab.bounding_box(css(".moves")))
  })
}

test "so does the last of six with long names, whether or not they're on a break" {
  set_time_limit(2m)
  width = each(1280, 390)
  play(() => {
    names = ["a", "b", "c", "d", "e", "f"].map(letter => "W".repeat(59) + letter)
    (id, people) = gathered(names, corner: "W".repeat(40), length: :lunch_hour, pace: :by_post)
    people[2].send(Server.takeover.ask(id))
    number = draw_eight(people, id, day => day.turns.size == 17)  // It has the longest prompt.
    mover = people[0].send(Server.board.show(id, number)).buskers[5].name
    tab = opened_at(mover, "/corners/{id}/days/{number}", width)
    tab.click("Take a break")
    expect tab.is_visible("I'm back")
    expect_all_in_view(tab, width)
  })
}

// ## Names and headings

// Whether anything in a table is too big for its place, and so is cut off or has to be scrolled to.
// A heading's cell is left out, since the padding of its button is meant to stick out, and so is
// text that's only for a screen reader.
fn cuts_something(tab: BrowserTab, card: Str) -> Bool {
  expect tab.count(css("{card} td")) > 0
  if tab.overflows_horizontally(
    css("html, {card}, {card} :has(table), {card} :is(tbody, th) :not(.sr-only)")
  ) {
    return true
  }

  headings = css("{card} th *")  // Cards have none.
  tab.is_visible(headings)
    and tab.bounding_boxes(headings)
      .any(it => it.height > tab.bounding_box(css("{card} thead")).height)
}

test "the results and the league show the winner's whole name" {
  set_time_limit(2m)
  play(() => {
    (id, people) = gathered(["ann"])
    ann = people[0]
    ann.send(Server.lobby.add_house_busker(id, :marlo))
    var number = 0
    while ann.send(Server.history.show(id)).days.first()?.winners != "Steady Marlo" {
      number = ann.send(Server.days.start(id))
      wait(10m)
    }

    tab = ann.open_tab("/")
    for width in [1280, 390] {
      tab.resize(width, 800)
      for (address, card) in [
        ("/corners/{id}/days/{number}", ".results"),
        ("/corners/{id}", ".league"),
      ] {
        tab.visit(address)
        expect tab.texts(css("{card} td")).has("Steady Marlo") and not cuts_something(tab, card)
      }
    }
  })
}

// Plays days until these two tie for one, and so are listed in one cell. Returns its number.
fn share_a_day(scene: Scene, first: Str, second: Str) -> Int {
  var number = 1
  loop {
    boards = scene.seated.map(person => person.send(Server.board.show(scene.id, number)))
    day = boards[0]
    turn = day.open_turn else {
      if day.buskers.count(busker => busker.has_won) == 2 { return number }
      number = scene.host.send(Server.days.start(scene.id))
      continue
    }

    mover = boards.find_where(it => it.my_seat == turn.seat) else never
    takings = street.coins_in_ring(day.onlookers.map(it => it.person))
    is_the_pair = [turn.seat, turn.partner else turn.seat].all(
      seat => day.buskers[seat].name == first or day.buskers[seat].name == second
    )
    move: Move = if is_the_pair and takings > 0 and takings % 2 == 0 {
      :pass_hat
    } else {
      :perform(boards[mover].my_cards[0])
    }

    scene.seated[mover].send(Server.days.take_turn(scene.id, number, day.turns.size, move))
  }
}

test "no table of a corner cuts a name or a heading, at any width" {
  set_time_limit(3m)
  play(() => {
    scene = started(["W".repeat(60), "Wolfgang_Amadeus", "jo"])
    number = share_a_day(scene, "W".repeat(60), "Wolfgang_Amadeus")
    tab = scene.host.open_tab("/")
    var cut = List<Text>()
    for (path, card) in [("/days/{number}", ".results"), ("", ".league"), ("", ".past-days")] {
      tab.visit("/corners/{scene.id}{path}")
      for width in [320, 390, 640, 768, 840, 960, 1280, 1920] {
        tab.resize(width, 800)
        if cuts_something(tab, card) { cut.push("{card} at {width}") }
        if tab.overflows_horizontally(css("html, .busker strong")) {
          cut.push("a busker at {width}")
        }
      }
    }

    expect cut.join(", ") == ""
  })
}

test "a festival of six cuts no name or heading, at any width" {
  set_time_limit(3m)
  play(() => {
    (id, people) = gathered(
      ["W".repeat(60), "Wolfgang_Amadeus", "jo"],
      length: :lunch_hour,
      house: HouseBusker.all,
    )
    play_up_to_the_last_day(people[0], id)
    let_the_day_go_by()
    tab = people[0].open_tab("/")
    var cut = List<Text>()
    for (path, card) in [("/days/6", ".festival"), ("", ".past-festivals"), ("", ".league")] {
      tab.visit("/corners/{id}{path}")
      for width in [320, 390, 640, 768, 840, 960, 1280, 1920] {
        tab.resize(width, 800)
        if cuts_something(tab, card) { cut.push("{card} at {width}") }
      }
    }

    expect cut.join(", ") == ""
  })
}

// ## On a phone

// The three house buskers and these people have finished a day. Returns the first one's phone.
fn phone_after_a_day(names: [Str]) -> (Text, BrowserTab) {
  (id, people) = gathered(names, house: HouseBusker.all)
  _ = people[0].send(Server.days.start(id))
  wait(31m)
  tab = people[0].open_tab("/corners/{id}")
  tab.resize(390, 800)
  (id, tab)
}

test "on a phone, the league has each busker's name on one line and their figures on the next" {
  set_time_limit(2m)
  play(() => {
    (_, tab) = phone_after_a_day(["Ann", "Bartholomew", "Cy"])
    headings: List<Text> = ["Days played", "Days won", "Coins in all", "Festivals won"]
    expect tab.texts(css(".league th"))[1..] == headings and not cuts_something(tab, ".league")
    (rows, columns) =
      (tab.bounding_boxes(css(".league tbody tr")), tab.bounding_boxes(css(".league th")))
    cells = tab.bounding_boxes(css(".league tbody td"))
    expect rows.size == 6 and cells.size == 30 and rows.all(row => row.height < 55.0)
    for at, cell in cells {
      name = cells[at - at % 5]
      expect 15.0 < cell.height < 25.0 and cell.x == columns[at % 5].x
      expect at % 5 == 0 or (cell.y - name.y - name.height).abs() < 1.0
    }

    // It can still be sorted, and the arrow leaves room for the heading.
    tab.click("Busker")
    expect tab.texts(css(".league td.wrap"))[..3] == ["Ann", "Bartholomew", "Cy"]
    for width in [390, 320] {
      tab.resize(width, 800)
      for heading in headings {
        tab.click(heading)
        expect not cuts_something(tab, ".league")
      }
    }
  })
}

test "on a phone, the order of play beside the results only splits a word that's wider than it" {
  set_time_limit(2m)

  // 27 of these letters fit the card, but not beside a coin.
  name = each(Text("Bartholomew"), Text("Wolfeschlegelsteinhausen"), "W".repeat(27), "W".repeat(40))
  play(() => {
    (id, tab) = phone_after_a_day(["Ann", name, "Cy"])
    tab.visit("/corners/{id}/days/1")
    line = tab.bounding_box(css(".busker strong", text: "Cy")).height
    shown = tab.bounding_box(css(".busker strong", text: name))
    expect (shown.height / line).round() == if name.size == 40 { 2.0 } else { 1.0 }
    expect tab.bounding_boxes(css(".busker .coin")).all(coin => not coin.overlaps(shown))
    expect not tab.overflows_horizontally(css("html, .final, .busker strong"))
  })
}

test "a corner's name that's one long word fits on a phone" {
  play(() => {
    ann = joined("ann")
    tab = ann.open_tab(
      "/corners/{ann.send(Server.corners.open("Donaudampfschifffahrtsanlegestelle"))}"
    )
    tab.resize(360, 740)
    expect not tab.overflows_horizontally(css("html"))
  })
}

fn is_too_wide(tab: BrowserTab) -> Bool {
  tab.overflows_horizontally(css("html"))
    or (tab.count(css("dialog")) > 0 and tab.overflows_horizontally(css("dialog")))
}

test "every screen that shows what people have typed fits on a phone" {
  set_time_limit(3m)
  play(() => {
    (id, people) = gathered(["W".repeat(60), "M".repeat(60)], corner: "W".repeat(40))
    [host, guest] = people else never
    code = code_of(host, id)
    host.send(Server.patter.say(id, "W".repeat(200)))
    _ = host.send(Server.days.start(id))
    scene_of(id, people).play_to_the_end()
    guest.send(Server.takeover.ask(id))
    host.send(Server.lobby.set_sitting_out(id, true))

    var too_wide = List<Text>()
    (tab, office) = (guest.open_tab("/"), signed_in("admin").open_tab("/people"))
    office.resize(360, 740)
    if is_too_wide(office) { too_wide.push("the people") }
    tab.resize(360, 740)
    screens: List<(Text, Text)> = [
      ("the first screen", "/"),
      ("the invitation", "/join/{code}"),
      ("the results", "/corners/{id}/days/1"),
      ("the corner", "/corners/{id}"),
    ]
    for (screen, address) in screens {
      tab.visit(address)
      if is_too_wide(tab) { too_wide.push(screen) }
    }

    tab.click("Leave the corner")
    if is_too_wide(tab) { too_wide.push("the question") }
    host.send(Server.lobby.set_sitting_out(id, false))
    tab.visit("/corners/{id}/days/{host.send(Server.days.start(id))}")
    if is_too_wide(tab) { too_wide.push("the street") }
    expect too_wide == []
  })
}
