// Sitting out without leaving the corner.
import tasks
import server/scenarios { TestClient, kill }
import ../share/corner { HouseBusker }
import ./account { joined }
import ./corners { code_of, gathered, id_of }
import ./lobby
import ./main { play }
import ./takeover

with scenarios

fn sit_out(person: TestClient, id: Str) { person.send(Server.lobby.set_sitting_out(id, true)) }
fn deal_in(person: TestClient, id: Str) { person.send(Server.lobby.set_sitting_out(id, false)) }

fn who_sits_out(viewer: TestClient, id: Str) -> List<Text> {
  viewer.send(Server.lobby.show(id)).people.filter(it => it.is_sitting_out).map(it => copy it.name)
}

test "sitting out is each person's own choice, for one corner, and outlasts a restart" {
  play(() => {
    (id, people) = gathered(["ann", "bo", "cy"])
    [ann, bo, cy] = people else never
    other_id = ann.send(Server.corners.open("The Pier"))
    sit_out(ann, id)
    deal_in(bo, id)
    kill()
    scenarios.start([])
    for viewer in people { expect who_sits_out(viewer, id) == ["ann"] }
    expect who_sits_out(ann, other_id) == []
    expect ann.send(Server.corners.mine()).map(it => it.is_sitting_out) == [false, true]
    expect bo.send(Server.corners.mine()).map(it => it.is_sitting_out) == [false]

    sit_out(cy, id)
    deal_in(ann, id)
    expect who_sits_out(bo, id) == ["cy"]
  })
}

test "an outsider who asks to sit out is answered as if there were no such corner" {
  play(() => {
    ((id, people), di) = (gathered(["ann"]), joined("di"))
    gone_id = people[0].send(Server.corners.open("The Pier"))
    people[0].send(Server.corners.leave(gone_id, is_last: true))
    for choice in [true, false] {
      real = di.post_call(Server.lobby.set_sitting_out(id, choice))
      gone = di.post_call(Server.lobby.set_sitting_out(gone_id, choice))
      expect real.status() == 404 and gone.status() == 404 and real.body == gone.body
    }
  })
}

test "two people who each ask from two tabs at once are both sitting out" {
  play(() => {
    (id, people) = gathered(["ann", "bo", "cy"])
    asking = Server.lobby.set_sitting_out(id, true)
    simulate(only: [], () => {
      replies = tasks.map_index(4, i => people[1 + i % 2].post_call(asking))
      expect replies.all(reply => reply.status() == 200)
      expect who_sits_out(people[0], id) == ["bo", "cy"]
      deal_in(people[2], id)
      expect who_sits_out(people[0], id) == ["bo"]
    })
  })
}

test "someone who is sitting out fills a place, and isn't sitting out once they've come back" {
  play(() => {
    (id, people) = gathered(["ann", "bo", "cy"])
    [ann, _, cy] = people else never
    sit_out(cy, id)
    for busker in HouseBusker.all { ann.send(Server.lobby.add_house_busker(id, busker)) }
    expect joined("di").send(Server.corners.join(code_of(ann, id))) fails e
      and e.message == "That corner is full."
    if each(true, false) {
      cy.send(Server.corners.leave(id))
    } else {
      ann.send(Server.corners.remove_person(id, id_of(ann, id, "cy")))
    }

    _ = cy.send(Server.corners.join(code_of(ann, id)))
    expect who_sits_out(cy, id) == []
  })
}

test "someone who is sitting out can take over, and both hosts go on sitting out" {
  play(() => {
    (id, people) = gathered(["ann", "bo", "cy"])
    [ann, _, cy] = people else never
    sit_out(ann, id)
    sit_out(cy, id)
    cy.send(Server.takeover.ask(id))
    scenarios.wait(169h)
    expect cy.send(Server.lobby.show(id)).is_host and who_sits_out(cy, id) == ["cy", "ann"]
  })
}
