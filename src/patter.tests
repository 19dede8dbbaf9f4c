import test_tabs { css }
import server/scenarios { becomes_true }
import ./account { joined }
import ./board { open_tabs }
import ./corners { gathered }
import ./days { started }
import ./main { play }

with scenarios

test "what's said during a day reaches the others, and a blank is refused" with test_tabs {
  play(() => {
    scene = started(["ann", "bo"])
    (tabs, name) = (open_tabs(scene), copy scene.board().buskers[0].name)
    tabs[0].type("Say something", " ")
    tabs[0].click("Send")
    expect tabs[0].is_visible("Say something, in up to 200 characters.")
    tabs[0].type("Say something", "One more song!")
    tabs[0].click("Send")
    expect tabs[0].value("Say something") == ""
    expect becomes_true(2s, () => tabs[1].texts(css(".remarks p")) == ["{name}: One more song!"])
  })
}

test "a corner keeps its last 50 remarks, and an outsider can't read them or add to them" {
  play(() => {
    ((id, people), outsider) = (gathered(["ann"]), joined("bo"))
    for number in 1..=52 { people[0].send(Server.patter.say(id, "{number}")) }
    kept = people[0].send(Server.patter.list(id))
    expect kept.size == 50 and kept[0].text == "3" and kept[49].text == "52"
    expect outsider.send(Server.patter.list(id)) fails e and e.kind is :not_found
    expect outsider.send(Server.patter.say(id, "Hello")) fails e and e.kind is :not_found

    // The store's rules would refuse this if the remarks didn't go with the corner.
    people[0].send(Server.corners.leave(id, is_last: true))
  })
}

test "half-typed chat is still in the box when a day starts, and only on its own corner"
    with test_tabs {
  play(() => {
    (id, people) = gathered(["ann", "bo"])
    _ = people[1].send(Server.corners.open("The Pier"))
    bo = people[1].open_tab("/corners/{id}")
    bo.type("Say something", "see you at")
    _ = people[0].send(Server.days.start(id))
    expect becomes_true(2s, () => bo.address() == "/corners/{id}/days/1")
    expect bo.value("Say something") == "see you at"
    expect not bo.screen().contains("saved") and not bo.has_text(css("#notices"), "see you at")
    expect people[0].send(Server.patter.list(id)).is_empty()

    bo.click(css(".brand"))
    bo.click("The Pier")
    expect bo.value("Say something") == ""
  })
}
