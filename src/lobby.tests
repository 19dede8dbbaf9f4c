import server/scenarios
import ./corners { code_of, gathered }
import ./account { joined }
import ./main { play }

with scenarios

test "only the host chooses the day and the house buskers" {
  play(() => {
    (id, people) = gathered(["ann", "bo"])
    [ann, bo] = people else never
    for call in [
      Server.lobby.set_length(id, :all_day),
      Server.lobby.set_pace(id, :brisk),
      Server.lobby.add_house_busker(id, :pip),
      Server.lobby.add_house_busker(id, :zora),
      Server.lobby.remove_house_busker(id, :pip),
    ] {
      expect bo.send(call) fails e and e.message == "Only the corner's host can do that."
      ann.send(call)
    }

    lobby = bo.send(Server.lobby.show(id))
    expect lobby.length is :all_day and lobby.pace is :brisk and lobby.house == [:zora]
  })
}

test "a house busker takes one of the six places, however often it's added" {
  play(() => {
    (id, people) = gathered(["ann", "bo", "cy", "di"])
    ann = people[0]
    for busker in [HouseBusker.pip, :pip, :marlo] {
      ann.send(Server.lobby.add_house_busker(id, busker))
    }

    expect ann.send(Server.lobby.add_house_busker(id, :zora)) fails e
      and e.message == "The corner is full."
    expect joined("ed").send(Server.corners.join(code_of(ann, id))) fails e
      and e.message == "That corner is full."
  })
}
