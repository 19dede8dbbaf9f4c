import tasks
import test_tabs { css }
import time
import server/scenarios { TestClient, becomes_true, kill, start, wait }
import ./account { joined, signed_in }
import ./corners
import ./days
import ./lobby
import ./main { play }
import ./people
import ./board
import ./scene_helpers { gathered, id_of, scene_of }

with scenarios

// Has the server hand a corner over, if that's due.
pub fn hand_over_if_due(edit db: State, edit tx: Tx, id: Text) {
  if db.corners.get(id)?.takeover?.due() is some(due) and due <= tx.now {
    hand_over(edit db, edit tx, id)
  }
}

fn host_of(client: TestClient, id: Str) -> Text {
  people = client.send(Server.lobby.show(id)).people
  people.filter(person => person.is_host).map(person => copy person.name).join(" and ")
}

fn wait_until(moment: Str) { wait((time.parse(moment) else never) - Clock.now()) }

fn disable(client: TestClient, id: Str, name: Str) {
  signed_in("admin").send(Server.people.set_disabled(id_of(client, id, name), true))
}

fn ask_on_the_page(client: TestClient, id: Str) {
  tab = client.open_tab("/corners/{id}")
  tab.click("Ask to take over")
  tab.click("Ask")
  tab.close()
}

test "a corner whose host is disabled can start a day again" with test_tabs {
  play(() => {
    (id, people) = gathered(["ann", "bo", "cy"])
    cy = people[2]
    disable(cy, id, "ann")
    ask_on_the_page(cy, id)
    wait(168h + 1s)
    expect cy.send(Server.days.start(id)) == 1
  })
}

type Absence = disabled | silent | gone_in_mid_day

test "however a host goes missing, any one of the others can get a day started in a week"
    with test_tabs {
  (absence, asker) = (each(Absence.disabled, :silent, :gone_in_mid_day), each(1, 2))
  play(() => {
    (id, people) = gathered(["ann", "bo", "cy"])
    match absence {
      :disabled => disable(people[0], id, "ann")
      :silent => {}
      :gone_in_mid_day => _ = people[0].send(Server.days.start(id))
    }

    ask_on_the_page(people[asker], id)
    wait(168h + 1s)
    number = people[asker].send(Server.days.start(id))
    expect people[asker].send(Server.board.show(id, number)).buskers.size == 3
  })
}

test "a request takes effect after a full week, through a restart, and the old host stays" {
  play(() => {
    ((id, people), outsider) = (gathered(["ann", "bo", "cy"]), joined("di"))
    [ann, bo, cy] = people else never
    (asking, starting) = (Server.takeover.ask(id), Server.days.start(id))
    expect ann.send(asking) fails e and e.message == "You're already the host."
    disable(cy, id, "ann")
    wait_until("2027-03-01T12:00:00Z")
    cy.send(asking)

    wait(1h)
    for client in [copy bo, copy cy] {
      expect client.send(asking) fails e and e.message == "Someone has already asked to take over."
    }

    for call in [copy asking, Server.takeover.cancel(id)] {
      expect outsider.send(call) fails e and e.kind is :not_found
    }

    wait_until("2027-03-04T12:00:00Z")
    kill()
    start([])
    wait_until("2027-03-08T11:59:59Z")
    expect cy.send(starting) fails e and e.kind is :forbidden
    wait(2s)
    expect cy.send(starting) == 1 and host_of(bo, id) == "cy"
    shown = bo.send(Server.lobby.show(id))
    expect shown.people.map(it => it.name) == ["bo", "cy", "ann"] and shown.takeover is none
    expect bo.send(Server.takeover.cancel(id)) fails e
      and e.message == "That request has already ended."
  })
}

test "a corner doesn't fall back to its replaced host first" {
  play(() => {
    (id, people) = gathered(["ann", "bo", "cy"])
    [ann, _, cy] = people else never
    cy.send(Server.takeover.ask(id))
    wait(168h + 1s)
    expect host_of(ann, id) == "cy"
    cy.send(Server.corners.leave(id))
    expect host_of(ann, id) == "bo"
  })
}

test "a cancelled request counts for nothing, and nor does one whose host has left" {
  play(() => {
    (id, people) = gathered(["ann", "bo", "cy"])
    [ann, bo, cy] = people else never
    cy.send(Server.takeover.ask(id))
    wait(24h * 5 + 12h)
    bo.send(Server.takeover.cancel(id))
    wait(48h)
    expect host_of(cy, id) == "ann"

    asked_at = Clock.now()
    cy.send(Server.takeover.ask(id))
    due = cy.send(Server.lobby.show(id)).takeover?.due else panic("no request is shown")
    expect asked_at + 168h - 1ms <= due <= Clock.now() + 168h
    wait(24h)
    ann.send(Server.corners.leave(id))
    expect host_of(cy, id) == "bo" and cy.send(Server.lobby.show(id)).takeover is none
    wait(169h)
    expect host_of(cy, id) == "bo"
  })
}

test "a day in play carries on under the new host, even if the server was down at the time" {
  play(() => {
    (id, people) = gathered(["ann", "bo"])
    [ann, bo] = people else never
    bo.send(Server.takeover.ask(id))
    wait(167h)
    ann.send(Server.lobby.set_pace(id, :by_post))
    _ = ann.send(Server.days.start(id))
    scene = scene_of(id, people)
    scene.perform()
    before = scene.board()
    kill()
    wait(2h)
    start([])
    expect becomes_true(2s, () => host_of(ann, id) == "bo") and scene.board() == before
    scene.play_to_the_end()
  })
}

test "of two who ask at once, one is heard" {
  play(() => {
    (id, people) = gathered(["ann", "bo", "cy"])
    simulate(only: [], () => {
      replies = tasks.map_index(2, i => people[i + 1].post_call(Server.takeover.ask(id)))
      expect replies.count(reply => reply.status() == 200) == 1
      expect people[0].send(Server.lobby.show(id)).takeover?.asker
        == if replies[0].status() == 200 { "bo" } else { "cy" }
    })
  })
}

test "a cancellation that meets the deadline either keeps the host or is refused" {
  play(() => {
    (id, people) = gathered(["ann", "bo", "cy"])
    people[2].send(Server.takeover.ask(id))
    due = people[0].send(Server.lobby.show(id)).takeover?.due else never
    early = each(1s, 20ms, 0s)
    wait(due - early - Clock.now())
    simulate(only: [], () => {
      replies = tasks.map_index(2, i => people[i].post_call(Server.takeover.cancel(id)))
      accepted = replies.count(reply => reply.status() == 200)
      expect if early == 1s { accepted == 1 } else { accepted <= 1 }
      wait(2s)
      expect host_of(people[0], id) == if accepted == 1 { "ann" } else { "cy" }
    })
  })
}

test "each of a corner's screens says who asked and when, and can cancel it" with test_tabs {
  play(() => {
    (id, people) = gathered(["ann", "bo", "cy"], pace: :by_post)
    [ann, bo, cy] = people else never
    _ = ann.send(Server.days.start(id))
    wait_until("2027-03-01T12:00:00Z")
    tabs = [
      ann.open_tab("/corners/{id}"),
      bo.open_tab("/corners/{id}/days/1"),
      cy.open_tab("/corners/{id}"),
    ]
    expect not tabs[0].is_visible("Ask to take over")
    tabs[2].click("Ask to take over")
    tabs[2].click("Ask")
    wait(2s)
    for tab in tabs {
      expect tab.has_text(css(".takeover"), "cy has asked to take over as host.")
      expect tab.has_text(css(".takeover"), "That takes effect on Mar 8, 2027, 12:00")
      expect not tab.is_visible("Ask to take over")
    }

    tabs[each(0, 1, 2)].click("Cancel the request")
    expect becomes_true(2s, () => tabs.all(tab => tab.count(css(".takeover")) == 0))
    expect tabs[2].is_visible("Ask to take over")
  })
}

test "the first screen shows a request on its own corner's card" with test_tabs {
  play(() => {
    (id, people) = gathered(["ann", "bo", "cy"])
    [ann, bo, cy] = people else never
    _ = ann.send(Server.corners.open("The Pier"))
    wait_until("2027-03-01T12:00:00Z")
    tab = ann.open_tab("/")
    cy.send(Server.takeover.ask(id))
    expect becomes_true(2s, () => tab.count(css(".takeover")) == 1)
    card = css(".corner-card", showing: "Market Square")
    expect tab.has_text(card, "cy has asked to take over as host.")
    expect tab.has_text(card, "That takes effect on Mar 8, 2027, 12:00")
    bo.send(Server.takeover.cancel(id))
    expect becomes_true(2s, () => tab.count(css(".takeover")) == 0)
  })
}
