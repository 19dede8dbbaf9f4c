import test_tabs { css, open_tab }
import server/scenarios { becomes_true, wait }
import ./corners
import ./account { join_by_form, joined }
import ./days
import ./main { play }
import ./patter
import ./scene_helpers { code_of, gathered, id_of }

with scenarios

test "only the host chooses the day and the house buskers" {
  play(() => {
    (id, people) = gathered(["ann", "bo"])
    [ann, bo] = people else never
    for call in [
      Server.lobby.set_length(id, :all_day),
      Server.lobby.set_pace(id, :brisk),
      Server.lobby.add_house_busker(id, :pip),
      Server.lobby.add_house_busker(id, :zora),
      Server.lobby.remove_house_busker(id, :pip),
    ] {
      expect bo.send(call) fails e and e.message == "Only the corner's host can do that."
      ann.send(call)
    }

    lobby = bo.send(Server.lobby.show(id))
    expect lobby.length is :all_day and lobby.pace is :brisk and lobby.house == [:zora]
  })
}

test "a house busker takes one of the six places, however often it's added" {
  play(() => {
    (id, people) = gathered(["ann", "bo", "cy", "di"])
    ann = people[0]
    for busker in [HouseBusker.pip, :pip, :marlo] {
      ann.send(Server.lobby.add_house_busker(id, busker))
    }

    expect ann.send(Server.lobby.add_house_busker(id, :zora)) fails e
      and e.message == "The corner is full."
    expect joined("ed").send(Server.corners.join(code_of(ann, id))) fails e
      and e.message == "That corner is full."
  })
}

// ## Through the page

test "a friend follows the host's link, signs up, and watches the host set the day" with test_tabs {
  play(() => {
    host = joined("ann").open_tab("/")
    host.type("Name your corner", "The Pier")
    host.click("Open a corner")
    host.click("Copy the link")
    code = copy host.texts(css(".invitation-code"))[0]
    link = host.copied() else ""
    expect link.starts_with("http")
      and link.ends_with("/join/{code}")
      and not link.contains("corners")

    friend = open_tab("/join/{code}", browser: "phone")
    expect friend.has_text(css(".alert"), "You've been invited to a corner.")
    join_by_form(friend, "bo")
    expect friend.is_visible("It's ann's corner, with 1 busker so far.")
    friend.click("Join the corner")
    wait(2s)
    host.click("All day")
    host.click("30 seconds")
    host.click("Add Penny Pip")
    expect becomes_true(2s, () => friend.texts(css(".troupe strong")) == ["ann", "bo", "Penny Pip"])
    expect friend.is_checked("All day")
      and friend.is_checked("30 seconds")
      and friend.is_visible("3 of 6")
    expect friend.texts(css(".choice small"))[..4]
      == ["3 rounds", "5 rounds", "8 rounds", "12 rounds"]
    expect friend.is_disabled("Morning") and not friend.is_visible("Remove Penny Pip")
  })
}

test "a wrong code is explained, and the right one leads to the corner" with test_tabs {
  play(() => {
    ((id, people), tab) = (gathered(["ann"]), joined("bo").open_tab("/"))
    tab.type("Their corner's code", "nonsense")
    tab.click("Join a corner")
    expect tab.is_visible("No corner has that code. Check it, or ask for a new invitation.")
    tab.type("Their corner's code", code_of(people[0], id))
    tab.click("Join a corner")
    expect tab.address() == "/corners/{id}"
  })
}

test "a full corner's invitation leads its own buskers there, and turns others away"
    with test_tabs {
  play(() => {
    (id, people) = gathered(["Ann", "Bo", "Cy"], corner: "Dock", house: HouseBusker.all)
    link: Text = "/join/{code_of(people[0], id)}"
    (bo, di) = (people[1].open_tab(link), joined("Di").open_tab(link))
    expect bo.is_visible("It's Ann's corner, with 6 buskers so far.")
    expect not bo.is_visible("That corner is full.")
    bo.click("You're already on it. Go there")
    expect bo.address() == "/corners/{id}"
    expect di.is_visible("That corner is full.") and di.count(css("main :is(a, button)")) == 0
  })
}

test "someone who is removed is told, and the last to leave is warned" with test_tabs {
  play(() => {
    (id, people) = gathered(["ann", "bo"])
    (ann, bo) = (people[0].open_tab("/corners/{id}"), people[1].open_tab("/corners/{id}"))
    ann.click("Remove bo")
    ann.click("Remove")
    expect becomes_true(2s, () => bo.has_text(css("h1"), "You aren't on that corner."))
    ann.click("Leave the corner")
    expect ann.has_text(css("dialog"), "the corner and its history will be deleted")
    ann.click("Leave")
    expect ann.address() == "/" and ann.count(css(".corner-card")) == 0
  })
}

test "a guest who leaves before they can be removed is shut out by a new code" with test_tabs {
  play(() => {
    (id, people) = gathered(["ann", "bo", "cy"])
    (ann, bo) = (people[0].open_tab("/corners/{id}"), people[1].open_tab("/corners/{id}"))
    (cy, old_code) = (copy people[2], code_of(people[2], id))
    cy.send(Server.corners.leave(id))
    expect ann.is_visible("New code") and not bo.is_visible("New code")
    ann.click("New code")
    ann.click("Cancel")
    expect code_of(people[0], id) == old_code

    ann.click("New code")
    ann.click("Replace the code")
    code = code_of(people[0], id)
    expect code != old_code and code.size == 12
    expect becomes_true(2s, () => bo.texts(css(".invitation-code")) == [code])
    expect bo.texts(css(".troupe strong")) == ["ann", "bo"]
    expect cy.open_tab("/join/{old_code}").has_text(css("h1"), "No corner has that code.")
    expect cy.send(Server.corners.join(old_code)) fails e
      and e.message.starts_with("No corner has that code.")
  })
}

type Dodge = leave | come_back | get_a_seat

test "whatever a guest has been up to, the host can shut them out and keep everyone else"
    with test_tabs {
  set_time_limit(2m)
  dodges = List.filled_by(3, _ => each(Dodge.leave, :come_back, :get_a_seat))
  play(() => {
    (id, people) = gathered(["ann", "bo", "cy"])
    [ann, _, cy] = people else never
    (known_code, removing_cy) =
      (code_of(cy, id), Server.corners.remove_person(id, id_of(ann, id, "cy")))
    for dodge in dodges {
      _ = match dodge {
        :leave => cy.post_call(Server.corners.leave(id))
        :come_back => cy.post_call(Server.corners.join(known_code))
        :get_a_seat => ann.post_call(Server.days.start(id))
      }
    }

    if cy.send(Server.corners.mine()).is_empty() {
      tab = ann.open_tab("/corners/{id}")
      tab.click("New code")
      tab.click("Replace the code")
    } else {
      wait(1h)  // for any day that he's playing in to end
      ann.send(removing_cy)
    }

    expect cy.send(Server.corners.invitation(known_code)) fails e and e.kind is :not_found
    expect cy.send(Server.corners.join(known_code)) fails e and e.kind is :not_found
    expect cy.send(Server.patter.list(id)) fails e and e.kind is :not_found
    expect ann.send(Server.lobby.show(id)).people.map(person => person.name) == ["ann", "bo"]
  })
}

test "a corner isn't deleted by someone who was told that they could come back" with test_tabs {
  play(() => {
    (id, people) = gathered(["ann", "bo"])
    ann = people[0].open_tab("/corners/{id}")
    ann.click("Leave the corner")
    people[1].send(Server.corners.leave(id))
    wait(2s)
    expect ann.has_text(css("dialog"), "You'll need an invitation to come back.")
    ann.click("Leave")
    expect people[0].send(Server.corners.mine()).size == 1
    expect ann.has_text(css("#notices"), "Everyone else has left")

    ann.click("Leave the corner")
    expect ann.has_text(css("dialog"), "the corner and its history will be deleted")
    ann.click("Leave")
    expect people[0].send(Server.corners.mine()).is_empty()
  })
}

test "a corner isn't left to a newcomer by someone who was told that it would be deleted"
    with test_tabs {
  play(() => {
    ((id, people), bo) = (gathered(["Ann"], corner: "Dock"), joined("Bo"))
    (ann, code) = (people[0], code_of(people[0], id))
    tab = ann.open_tab("/corners/{id}")
    tab.click("Leave the corner")
    _ = bo.send(Server.corners.join(code))
    wait(2s)
    tab.click("Leave")
    expect tab.has_text(
      css("#notices"),
      "Someone has just joined, so the corner would stay with them.",
    )

    expect ann.send(Server.corners.remove_person(id, id_of(ann, id, "Ann"))) fails e
      and e.message == "To go yourself, leave the corner."
    shown = bo.send(Server.lobby.show(id))
    expect shown.people.map(it => (it.name, it.is_host)) == [("Ann", true), ("Bo", false)]
    expect shown.code == code
  })
}

test "the rules are there for a visitor, and a click away for a player" with test_tabs {
  play(() => {
    expect open_tab("/", browser: "visitor").is_visible("Or pass the hat")
    tab = joined("ann").open_tab("/")
    tab.click("How to play")
    expect tab.is_visible("Or pass the hat") and tab.is_visible("Sit out for a while")
    tab.click("Got it")
    expect not tab.is_visible("Or pass the hat")
  })
}
