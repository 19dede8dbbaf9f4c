import test_tabs { BrowserTab, css }
import server/scenarios { TestClient, becomes_true, wait }
import ./account { joined }
import ./board { open_tabs }
import ./corners { gathered }
import ./days { started }
import ./lobby
import ./main { play }

with scenarios

test "what's said during a day reaches the others, and a blank is refused" with test_tabs {
  play(() => {
    scene = started(["ann", "bo"])
    (tabs, name) = (open_tabs(scene), copy scene.board().buskers[0].name)
    tabs[0].type("Say something", " ")
    tabs[0].click("Send")
    expect tabs[0].is_visible("Say something, in up to 200 characters.")
    tabs[0].type("Say something", "One more song!")
    tabs[0].click("Send")
    expect tabs[0].value("Say something") == ""
    expect becomes_true(2s, () => tabs[1].texts(css(".remarks p")) == ["{name}: One more song!"])
  })
}

test "a corner keeps its last 50 remarks, and an outsider can't read them or add to them" {
  play(() => {
    ((id, people), outsider) = (gathered(["ann"]), joined("bo"))
    for number in 1..=52 { people[0].send(Server.patter.say(id, "{number}")) }
    kept = people[0].send(Server.patter.list(id))
    expect kept.size == 50 and kept[0].text == "3" and kept[49].text == "52"
    expect outsider.send(Server.patter.list(id)) fails e and e.kind is :not_found
    expect outsider.send(Server.patter.say(id, "Hello")) fails e and e.kind is :not_found

    // The store's rules would refuse this if the remarks didn't go with the corner.
    people[0].send(Server.corners.leave(id, is_last: true))
  })
}

test "half-typed chat is still in the box when a day starts, and only on its own corner"
    with test_tabs {
  play(() => {
    (id, people) = gathered(["ann", "bo"])
    _ = people[1].send(Server.corners.open("The Pier"))
    bo = people[1].open_tab("/corners/{id}")
    bo.type("Say something", "see you at")
    _ = people[0].send(Server.days.start(id))
    expect becomes_true(2s, () => bo.address() == "/corners/{id}/days/1")
    expect bo.value("Say something") == "see you at"
    expect not bo.screen().contains("saved") and not bo.has_text(css("#notices"), "see you at")
    expect people[0].send(Server.patter.list(id)).is_empty()

    bo.click(css(".brand"))
    bo.click("The Pier")
    expect bo.value("Say something") == ""
  })
}

type Step = type_more | send | start_a_day | follow_a_link | go_back

fn take_step(step: Step, tab: BrowserTab, host: TestClient, id: Str) {
  corner = host.send(Server.lobby.show(id))
  is_on_corner = tab.address() == "/corners/{id}"
  match step {
    :type_more => tab.type("Say something", "{tab.value("Say something")} and")
    :send if tab.value("Say something") != "" => tab.click("Send")
    :start_a_day => {
      if corner.is_day_in_play { wait(10m) }
      _ = host.send(Server.days.start(id))
    }
    :follow_a_link if not is_on_corner => tab.click("Back to the corner")
    :follow_a_link if corner.is_day_in_play => tab.click("Go to the street")
    :go_back if not is_on_corner => tab.back()
    else => {}
  }

  wait(2s)
}

type Steps = List<Step> where it.size <= 8

test "what's typed stays in the box until it's sent, however a corner's screens change" (
  steps: Steps,
) with test_tabs {
  set_time_limit(3m)
  play(() => {
    (id, people) = gathered(["ann", "bo"])
    people[0].send(Server.lobby.set_pace(id, :brisk))
    tab = people[1].open_tab("/corners/{id}")
    var typed: Text = "see you", said = List<Text>()
    tab.type("Say something", typed)
    for step in steps {
      take_step(step, tab, people[0], id)
      if step is :type_more { typed.add(" and") }
      if step is :send and typed != "" { said.push(replace(edit typed, "")) }
      expect tab.value("Say something") == typed
        and tab.texts(css("#notices")).all(it => it.is_blank())
      expect people[0].send(Server.patter.list(id)).map(it => it.text) == said
    }
  })
}
