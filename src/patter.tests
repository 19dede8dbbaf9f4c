import test_tabs { BrowserTab, css }
import server/scenarios { TestClient, becomes_true, wait }
import ./account { joined, sign_in_by_form }
import ./corners
import ./days
import ./lobby
import ./main { play }
import ./scene_helpers { gathered, open_tabs, scene_of, started }

with scenarios

test "what's said during a day reaches the others, and a blank is refused" with test_tabs {
  play(() => {
    scene = started(["ann", "bo"])
    (tabs, name) = (open_tabs(scene), copy scene.board().buskers[0].name)
    tabs[0].type("Say something", " ")
    tabs[0].click("Send")
    expect tabs[0].is_visible("Say something, in up to 200 characters.")
    tabs[0].type("Say something", "One more song!")
    tabs[0].click("Send")
    expect tabs[0].value("Say something") == "" and tabs[0].count(css("input:user-invalid")) == 0
    expect becomes_true(2s, () => tabs[1].texts(css(".remarks p")) == ["{name}: One more song!"])
  })
}

test "a corner keeps its last 50 remarks, and an outsider can't read them or add to them" {
  play(() => {
    ((id, people), outsider) = (gathered(["ann"]), joined("bo"))
    for number in 1..=52 { people[0].send(Server.patter.say(id, "{number}")) }
    kept = people[0].send(Server.patter.list(id))
    expect kept.size == 50 and kept[0].text == "3" and kept[49].text == "52"
    expect outsider.send(Server.patter.list(id)) fails e and e.kind is :not_found
    expect outsider.send(Server.patter.say(id, "Hello")) fails e and e.kind is :not_found

    // The store's rules would refuse this if the remarks didn't go with the corner.
    people[0].send(Server.corners.leave(id, is_last: true))
  })
}

test "half-typed chat is still in the box when a day starts, and only on its own corner"
    with test_tabs {
  play(() => {
    (id, people) = gathered(["ann", "bo"])
    _ = people[1].send(Server.corners.open("The Pier"))
    bo = people[1].open_tab("/corners/{id}")
    bo.type("Say something", "see you at")
    _ = people[0].send(Server.days.start(id))
    expect becomes_true(2s, () => bo.address() == "/corners/{id}/days/1")
    expect bo.value("Say something") == "see you at"
    expect not bo.screen().contains("saved") and bo.count(css("#notices")) == 0
    expect people[0].send(Server.patter.list(id)).is_empty()

    bo.click(css(".brand"))
    bo.click("The Pier")
    expect bo.value("Say something") == ""
    bo.click(css(".brand"))
    bo.click("Market Square")
    expect bo.value("Say something") == "see you at"
  })
}

test "half-typed chat lasts through the end of one day and the start of the next" with test_tabs {
  play(() => {
    scene = started(["ann", "bo"])
    tab = open_tabs(scene)[0]
    tab.type("Say something", "good game")
    scene.play_to_the_end()
    _ = scene.host.send(Server.days.start(scene.id))
    expect becomes_true(2s, () => tab.address() == "/corners/{scene.id}/days/2")
    expect tab.value("Say something") == "good game" and tab.count(css("#notices")) == 0
  })
}

test "a remark that's on its way as a day starts is sent once, and later typing stays"
    with test_tabs {
  play(() => {
    (id, people) = gathered(["ann", "bo"])
    bo = people[1].open_tab("/corners/{id}")
    bo.type("Say something", "Ready")
    bo.set_network(each(:late_request(5s), :late_reply(5s)), only: "patter/say")
    bo.click("Send")
    next = each("", "And you?")
    if next != "" { bo.type("Say something", next) }
    _ = people[0].send(Server.days.start(id))
    wait(10s)
    expect bo.address() == "/corners/{id}/days/1" and bo.value("Say something") == next
    expect bo.texts(css(".remarks p")) == ["bo: Ready"]
  })
}

// Types at five keys a second, wherever the focus is.
fn key_in(tab: BrowserTab, letters: Str) {
  for letter in letters.chars {
    tab.press("{letter}")
    wait(200ms)
  }
}

fn has_no_notice(tab: BrowserTab) -> Bool { tab.texts(css("#notices")).all(it => it.is_blank()) }

test "a remark that's being typed as a day starts is sent whole, with no notice" with test_tabs {
  set_time_limit(3m)
  (path, width, delay) = (each("", "/days/1"), each(1280, 390), each(0ms, 150ms))
  play(() => {
    (id, people) = gathered(["ann", "bo", "cy"], length: :lunch_hour)
    _ = people[0].send(Server.days.start(id))
    scene_of(id, people).play_to_the_end()
    tabs = people.map(person => person.open_tab("/corners/{id}{path}"))
    [_, bo, cy] = tabs else never
    bo.resize(width, 800)
    bo.click("Say something")
    key_in(bo, "congr")
    if delay > 0ms { bo.set_network(:late_reply(delay), only: "board/show") }
    _ = people[0].send(Server.days.start(id))
    key_in(bo, "atu")
    expect bo.address() == "/corners/{id}/days/2" and bo.count(css(".act-card")) == 3
    key_in(bo, "lations")
    bo.press("enter")
    wait(2s)
    for tab in tabs {
      expect tab.texts(css(".remarks p")) == ["bo: congratulations"]
    }

    expect bo.value("Say something") == "" and has_no_notice(bo)
    expect not cy.is_focused("Say something")
  })
}

test "someone who has paused when a day starts can go on typing without a click" with test_tabs {
  play(() => {
    (id, people) = gathered(["ann", "bo"])
    bo = people[1].open_tab("/corners/{id}")
    bo.type("Say something", "congr")
    wait(5s)
    _ = people[0].send(Server.days.start(id))
    wait(5s)
    key_in(bo, "ats")
    expect bo.address() == "/corners/{id}/days/1" and bo.value("Say something") == "congrats"
  })
}

test "there's no chat beside an error" with test_tabs {
  play(() => {
    (id, people) = gathered(["ann", "bo"])
    tab = people[1].open_tab("/corners/{id}/days/1")
    expect tab.is_visible("That corner has had no such day.")
      and not tab.is_visible("Say something")
    tab.visit("/corners/{id}")
    expect tab.is_visible("Say something")
    people[1].send(Server.corners.leave(id))
    wait(2s)
    expect tab.has_text(css("h1"), "You aren't on that corner.")
    expect not tab.is_visible("Say something") and has_no_notice(tab)
  })
}

test "half-typed chat doesn't stay on the device after signing out" with test_tabs {
  play(() => {
    (id, people) = gathered(["ann"])
    tab = people[0].open_tab("/corners/{id}")
    tab.type("Say something", "a secret")
    tab.click("Sign out")
    sign_in_by_form(tab, "ann", "a-password")
    tab.visit("/corners/{id}")
    expect tab.value("Say something") == ""
  })
}

type Step = type_more | send | start_a_day | follow_a_link | go_back | reload

fn take_step(step: Step, tab: BrowserTab, host: TestClient, id: Str) {
  corner = host.send(Server.lobby.show(id))
  is_on_corner = tab.address() == "/corners/{id}"
  match step {
    :type_more => tab.type("Say something", "{tab.value("Say something")} and")
    :send if tab.value("Say something") != "" => tab.click("Send")
    :start_a_day if not corner.is_day_in_play => _ = host.send(Server.days.start(id))
    :follow_a_link if not is_on_corner => tab.click("Back to the corner")
    :follow_a_link if corner.is_day_in_play => tab.click("Go to the street")
    :go_back if not is_on_corner => tab.back()
    :reload => tab.reload()
    else => {}
  }

  wait(2s)
}

type Steps = List<Step> where it.size <= 8

test "what's typed stays in the box until it's sent, however a corner's screens change" (
  steps: Steps,
) with test_tabs {
  set_time_limit(3m)
  play(() => {
    (id, people) = gathered(["ann", "bo"])
    tab = people[1].open_tab("/corners/{id}")
    var typed: Text = "see you", said = List<Text>()
    tab.type("Say something", typed)
    for step in steps {
      take_step(step, tab, people[0], id)
      if step is :type_more { typed.add(" and") }
      if step is :send and typed != "" { said.push(replace(edit typed, "")) }
      expect tab.value("Say something") == typed and has_no_notice(tab)
      expect people[0].send(Server.patter.list(id)).map(it => it.text) == said
    }
  })
}

type Key = a | b | c | left | backspace | enter
type Keys = List<Key> where it.size <= 8

// A text box, and what has been sent from it.
data Typing { before_caret: Text = "", after_caret: Text = "", said: List<Text> = [] }

fn Typing.text(self) -> Text { @before_caret + @after_caret }

fn Typing.press(edit self, key: Key, tab: BrowserTab) {
  match key {
    :a | :b | :c => @before_caret.add(key.name)
    :left | :backspace if @before_caret != "" => {
      last = @before_caret.size - 1
      if key is :left { @after_caret = Text(@before_caret[last..]) + @after_caret }
      @before_caret.truncate(last)
    }
    :enter if @text() != "" => {
      wait(500ms)  // A quicker one would count as a double press.
      self = Typing { said: @said + [@text()] }
    }
    else => return
  }

  tab.press(key.name)
}

test "a day's starting costs nobody a key or their place in the text, whenever it comes" (
  earlier: Keys,
  later: Keys,
  pause_ms: u8,
  lag_ms: u8,
) with test_tabs {
  set_time_limit(3m)
  play(() => {
    (id, people) = gathered(["ann", "bo"])
    tab = people[1].open_tab("/corners/{id}")
    var typing = Typing {}
    tab.click("Say something")
    for key in earlier { typing.press(key, tab) }
    tab.set_network(:late_reply(4ms * lag_ms), only: "board/show")
    _ = people[0].send(Server.days.start(id))
    for key in later {
      wait(1ms * pause_ms)
      typing.press(key, tab)
    }

    wait(3s)
    typing.press(:a, tab)
    expect tab.address() == "/corners/{id}/days/1" and has_no_notice(tab)
    expect tab.value("Say something") == typing.text()
    expect people[0].send(Server.patter.list(id)).map(it => it.text) == typing.said
  })
}
