import tasks
import test_tabs { css, open_tab }
import server/backend { fake_user }
import server/saved_state
import server/scenarios { anonymous, kill, start }
import ./account { join_by_form, joined }
import ./days
import ./lobby
import ./main { play }
import ./scene_helpers { code_of, gathered, id_of }
import ./state_helpers { pier, pier_with, state_with }

with scenarios

test "a newcomer opens corners, and sees the newest first" with test_tabs {
  play(() => {
    tab = open_tab("/")
    join_by_form(tab, "ann")
    expect tab.has_text(css(".empty"), "You aren't on a corner yet.")
    for name in ["Market Square", "The Pier"] {
      tab.visit("/")
      tab.type("Name your corner", name)
      tab.click("Open a corner")
    }

    tab.visit("/")
    expect tab.texts(css(".corner-card h3")) == ["The Pier", "Market Square"]
  })
}

test "a corner is opened once, even if that's sent again after the server is killed" {
  play(() => {
    ann = joined("ann")
    same_call = ann.with_header("idempotency-key", "k1")
    id = same_call.send(Server.corners.open("Market Square"))
    kill()
    start([])
    expect same_call.send(Server.corners.open("Market Square")) == id
    expect ann.send(Server.corners.mine()).size == 1
    expect joined("bo").send(Server.corners.mine()).is_empty()
    expect anonymous().send(Server.corners.mine()) fails e and e.kind is :signed_out
  })
}

test "nobody is on more than 20 corners" {
  play(() => {
    ann = joined("ann")
    for number in 1..=20 { _ = ann.send(Server.corners.open("Corner {number}")) }
    expect ann.send(Server.corners.open("One more")) fails e
      and e.message == "You're already on 20 corners. Leave one first."
    (id, people) = gathered(["bo"])
    expect ann.send(Server.corners.join(code_of(people[0], id))) fails e
      and e.message.contains("20 corners")
  })
}

test "an outsider sees only the invitation, and joining twice takes one place" {
  play(() => {
    ((id, people), bo) = (gathered(["ann"]), joined("bo"))
    code = code_of(people[0], id)
    expect bo.send(Server.lobby.show(id)) fails e and e.kind is :not_found
    expect bo.send(Server.corners.leave(id)) fails e and e.kind is :not_found
    expect bo.send(Server.corners.join("WRONG222")) fails e
      and e.message.starts_with("No corner has")
    expect bo.send(Server.corners.invitation(code)) == Invitation {
      name: "Market Square",
      host: "ann",
      buskers: 1,
      is_full: false,
      joined_id: none,
    }

    for typed in [" {code.lower_ascii()} ", copy code] {
      expect bo.send(Server.corners.join(typed)) == id
    }

    expect bo.send(Server.lobby.show(id)).people.map(person => person.name) == ["ann", "bo"]
  })
}

test "a code works with any kind of space that was pasted or typed round it" {
  play(() => {
    ((id, people), bo) = (gathered(["ann"]), joined("bo"))
    for space in ["\u{a0}", "\u{3000}", "\t"] {
      pasted: Text = "{space}{code_of(people[0], id)}{space}"
      expect bo.send(Server.corners.invitation(pasted)).host == "ann"
      expect bo.send(Server.corners.join(pasted)) == id
    }
  })
}

test "a stranger who guesses at codes for ten years isn't likely to find a corner" {
  play(() => {
    (id, people) = gathered(["ann"])
    (corners_open, guesses_a_second, ten_years) = (10_000, 100_000, 10 * 366 * 86_400)
    possible_codes = 31.pow(code_of(people[0], id).size)
    expect possible_codes / corners_open > 2 * guesses_a_second * ten_years
  })
}

test "three people race for the last two places, and two get them" {
  play(() => {
    (id, people) = gathered(["ann", "bo", "cy", "di"])
    (code, latecomers) = (code_of(people[0], id), ["ed", "flo", "gus"].map(joined))
    simulate(only: [], () => {
      replies = tasks.map_index(3, i => latecomers[i].post_call(Server.corners.join(code)))
      expect replies.count(reply => reply.status() == 200) == 2
      expect replies.count(reply => reply.contains("That corner is full.")) == 1
    })
  })
}

test "only the host removes someone, whose invitation then stops working" {
  play(() => {
    (id, people) = gathered(["ann", "bo", "cy"])
    [ann, bo, cy] = people else never
    (code, removing_cy) = (code_of(cy, id), Server.corners.remove_person(id, id_of(ann, id, "cy")))
    expect bo.send(removing_cy) fails e and e.message == "Only the corner's host can do that."
    ann.send(removing_cy)
    expect cy.send(Server.lobby.show(id)) fails e and e.kind is :not_found
    expect cy.send(Server.corners.join(code)) fails e and e.kind is :not_found
    expect ann.send(removing_cy) fails e and e.message == "They've already left."
    expect ann.send(Server.corners.remove_person(id, id_of(ann, id, "ann"))) fails e
      and e.kind is :invalid
  })
}

test "only the host replaces the code, and the old one is then like any unknown one" {
  play(() => {
    (id, people) = gathered(["ann", "bo", "cy"])
    [ann, bo, cy] = people else never
    (old_code, replacing) = (code_of(cy, id), Server.corners.replace_code(id))
    cy.send(Server.corners.leave(id))
    if each(false, true) { _ = ann.send(Server.days.start(id)) }
    expect bo.send(replacing) fails e and e.message == "Only the corner's host can do that."
    expect cy.send(replacing) fails e and e.kind is :not_found
    expect code_of(bo, id) == old_code

    ann.send(replacing)
    expect code_of(bo, id) != old_code and code_of(bo, id).size == 12
    for code in [copy old_code, "NEVERISSUED2"] {
      unknown = "No corner has that code. Check it, or ask for a new invitation."
      expect cy.send(Server.corners.invitation(code)) fails e and e.message == unknown
      expect cy.send(Server.corners.join(code)) fails e and e.message == unknown
    }

    expect cy.send(Server.corners.join(code_of(bo, id))) == id
  })
}

test "an earlier release's short code is replaced by a long one" {
  before = state_with(Corner { ..pier_with(["ann"]), code: "PIERPIER" })
  var after = copy before, tx = saved_state.fake_tx("ann", Moment.epoch())
  replace_code(fake_user("ann"), edit after, edit tx, pier)
  saved_state.run_rules(before, after, edit tx)
  expect tx.broken_rule is none and after.corners.get(pier)?.code.size == 12
  expect invitation(fake_user("cy"), after, "PIERPIER") fails _
}

test "whoever has been there longest takes over from the host, and an empty corner goes" {
  play(() => {
    (id, people) = gathered(["ann", "bo", "cy"])
    [ann, bo, cy] = people else never
    code = code_of(ann, id)
    ann.send(Server.corners.leave(id))
    expect bo.send(Server.lobby.show(id)).is_host and not cy.send(Server.lobby.show(id)).is_host
    cy.send(Server.corners.leave(id))
    bo.send(Server.corners.leave(id, is_last: true))
    expect ann.send(Server.corners.join(code)) fails e and e.kind is :not_found
  })
}
