// On your turn, all that you decide by has to be in view at once, with nothing on top of it.
import test_tabs { BrowserTab, css, open_blank_tab }
import server/scenarios { TestClient, wait }
import ../share/street { Act }
import ./account { joined, sign_in_by_form }
import ./board { Board }
import ./days
import ./festivals
import ./lobby
import ./main { play }
import ./scene_helpers { gathered }
import ./takeover

with scenarios, test_tabs

fn ring_size(day: Board) -> Int { day.onlookers.count(it => it.person.place is :in_ring(_)) }

fn ring_size_after(day: Board, act: Act) -> Int {
  day.onlookers.count(it => it.person.after_act(act).place is :in_ring(_))
}

// Plays festivals until the current busker has eight people in the ring, and a board that is
// wanted. Returns that day's number.
fn draw_eight(people: [TestClient], id: Str, is_wanted: fn(Board) -> Bool) -> Int {
  loop {
    corner = people[0].send(Server.lobby.show(id))
    number = corner.days_started + 1
    if corner.festival is none {
      _ = people[0].send(Server.festivals.start(id))
    } else {
      people[0].send(Server.festivals.start_day(id, number))
    }

    seated = people.sorted_by(person => person.send(Server.board.show(id, number)).my_seat else 0)
    for turn in 0..3 * people.size {
      mover = seated[turn % people.size]
      day = mover.send(Server.board.show(id, number))
      if ring_size(day) == 8 and is_wanted(day) { return number }
      act = day.my_cards.min_by(card => (ring_size_after(day, card) - 8).abs()) else never
      mover.send(Server.days.take_turn(id, number, turn, :perform(act)))
    }
  }
}

fn expect_all_in_view(tab: BrowserTab, width: Int) {
  hand = tab.bounding_box(css(".moves"))
  for (part, count) in [
    (".line .body", 6),
    (".ring .body", 8),
    (".ring .purse", 8),
    (".ring .tally", 8),
    (".act-card", 3),
    (".hat", 1),
    (".takeover", 1),
  ] {
    boxes = tab.bounding_boxes(css(part))
    expect boxes.size == count
    for box in boxes {
      expect box.x >= 0.0 and box.x + box.width <= F64(width)
      expect box.y >= 0.0 and box.y + box.height <= 800.0
      expect part == ".act-card" or part == ".hat" or not box.overlaps(hand)
    }
  }

  expect not tab.overflows_horizontally(css("html"))
}

fn opened_at(name: Str, address: Str, width: Int) -> BrowserTab {
  tab = open_blank_tab()
  tab.set_reduced_motion(true)  // so that nobody is still stepping into the ring
  if width < 640 { tab.add_touch_screen() }
  tab.resize(width, 800)
  tab.visit(address)
  sign_in_by_form(tab, name, "a-password")
  tab
}

test "the host sees the line, a ring of eight and her moves at once, with a request to take over" {
  set_time_limit(2m)
  width = each(1280, 390)
  play(() => {
    (id, people) = gathered(["ann", "bo", "cy"], length: :lunch_hour, pace: :by_post)
    people[2].send(Server.takeover.ask(id))
    number = draw_eight(people, id, day => day.buskers[day.my_seat else never].name == "ann")
    tab = opened_at("ann", "/corners/{id}/days/{number}", width)
    expect_all_in_view(tab, width)
    expect not tab.bounding_box(css(".latest")).overlaps(tab.bounding_box(css(".moves")))
  })
}

test "so does the last of six with long names, whether or not they're on a break" {
  set_time_limit(2m)
  width = each(1280, 390)
  play(() => {
    names = ["a", "b", "c", "d", "e", "f"].map(letter => "W".repeat(59) + letter)
    (id, people) = gathered(names, corner: "W".repeat(40), length: :lunch_hour, pace: :by_post)
    people[2].send(Server.takeover.ask(id))
    number = draw_eight(people, id, day => day.turns.size == 17)  // It has the longest prompt.
    mover = people[0].send(Server.board.show(id, number)).buskers[5].name
    tab = opened_at(mover, "/corners/{id}/days/{number}", width)
    tab.click("Take a break")
    expect tab.is_visible("I'm back")
    expect_all_in_view(tab, width)
  })
}
