// The countdown of a turn's time, on a bad network and with a device's clock that can't be trusted.
import test_tabs { BrowserTab, css }
import server/scenarios { becomes_true, move_clock, wait }
import ./account { joined }
import ./board
import ./days
import ./main { play, play_with_a_steady_server }
import ./scene_helpers { gathered, open_tabs, scene_of, started }
import ./stand_in

with scenarios, test_tabs

test "the page's countdown is given the server's own time" {
  play(() => {
    (ann, asked) = (joined("ann"), Clock.now())
    expect asked - 1ms <= ann.send(Server.stand_in.time()) <= Clock.now()
  })
}

test "the clock counts down, and someone who misses it can come back from their break" {
  play(() => {
    scene = started(["ann", "bo"])
    tab = open_tabs(scene)[0]
    wait(100s)
    expect tab.has_text(css(".countdown"), "3:2") or tab.has_text(css(".countdown"), "3:1")
    wait(201s)
    expect tab.has_text(css(".day-banner"), "You're on a break.")
    expect tab.texts(css(".busker small"))[0].ends_with("On a break")
    tab.click("I'm back")
    scene.perform()
    wait(1m)
    expect tab.has_text(css(".prompt"), "Your turn.")
    tab.click("Take a break")
    expect becomes_true(5s, () => scene.board().turns.size == 3)
  })
}

test "the countdown comes back after the connection drops just as a day starts" {
  play(() => {
    (id, people) = gathered(["ann", "bo"])
    tab = people[1].open_tab("/corners/{id}")
    tab.set_network(:lost_request(100), only: "stand_in/time")
    _ = people[0].send(Server.days.start(id))
    wait(40s)
    tab.set_network(:ok)
    wait(25s)
    expect tab.has_text(css(".countdown"), "3:5")
  })
}

fn time_left_on(tab: BrowserTab) -> Duration? {
  shown = copy try tab.texts(css(".countdown")).first()
  [minutes, seconds, "left"] = shown.replace(":", " ").words().list() else panic("odd words")
  1m * (minutes.to_int() else panic("no minutes"))
    + 1s * (seconds.to_int() else panic("no seconds"))
}

test "whatever the network does, the countdown never promises too much, and is soon right" {
  set_time_limit(2m)
  play(() => {
    (id, people) = gathered(["ann", "bo"])
    tab = people[1].open_tab("/corners/{id}")
    tab.set_network(
      each(
        :lost_request(1),
        :lost_request(100),
        :lost_reply(1),
        :lost_reply(100),
        :late_request(1900ms),
        :late_request(10s),
        :late_reply(1900ms),
        :late_reply(10s),
      ),
      only: "stand_in/time",
    )
    number = people[0].send(Server.days.start(id))
    due = people[0].send(Server.board.show(id, number)).open_turn?.due else never

    // It's rounded up to a second, and drawn twice in each.
    for second in 0..60 {
      wait(1s)
      if second == 40 { tab.set_network(:ok) }
      if time_left_on(tab) is some(left) { expect left <= due - Clock.now() + 1500ms }
    }

    expect time_left_on(tab) is some(left) and left >= due - Clock.now() - 1s
  })
}

test "the countdown is right again five seconds after the device's clock is changed" {
  set_time_limit(2m)
  change = each(-2m, 1h, -1h)
  play_with_a_steady_server(() => {
    (id, people) = gathered(["ann", "bo", "cy"], pace: :brisk)
    _ = people[0].send(Server.days.start(id))
    scene = scene_of(id, people)
    move_clock(2m)
    tab = people[1].open_tab("/corners/{id}/days/1")
    wait(2s)
    scene.perform()
    move_clock(change)
    wait(5s)
    expect time_left_on(tab) is some(left) and 24s <= left <= 26s
    scene.perform()
    wait(500ms)
    expect time_left_on(tab) == 30s

    wait(29s)
    expect scene.board().turns.size == 2
    wait(1s)
    expect scene.board().turns.size == 3
  })
}

test "a turn never starts with more than its time, wherever it falls between two ticks" {
  play(() => {
    scene = started(["ann", "bo"], length: :morning)
    tab = open_tabs(scene)[0]
    for turn in 0..9 {
      wait(2s + 70ms * turn)
      scene.perform()
      expect becomes_true(1s, () => tab.count(css(".diary li")) == turn + 1)
      expect time_left_on(tab) == 5m
    }
  })
}

// Each says how far the clock is moved, and how long it is until the next.
type ClockChanges = List<(Int, u8)> where it.size <= 4

test "however the device's clock is changed, the countdown never promises too much, and is soon right" (
  changes: ClockChanges,
  lag_ms: u8,
) {
  set_time_limit(2m)
  play_with_a_steady_server(() => {
    scene = started(["ann", "bo"])
    due = scene.board().open_turn?.due else never
    tab = open_tabs(scene)[0]
    tab.set_network(:late_reply(1ms * lag_ms), only: "stand_in/time", optional: true)
    for (change, pause) in changes {
      move_clock(1ms * (change % 86_400_000))
      wait(4ms * pause)
      if time_left_on(tab) is some(left) {
        expect left <= due - scene.host.send(Server.stand_in.time()) + 1500ms
      }
    }

    wait(5s)
    true_left = due - scene.host.send(Server.stand_in.time())
    expect time_left_on(tab) is some(left) and true_left - 1s <= left <= true_left + 1500ms
  })
}

// A sleeping device's date moves on with the server's, while its monotonic clock may stand still.
test "the countdown doesn't give back the time that a device has slept, even if it wakes offline" {
  play(() => {
    tab = open_tabs(started(["ann", "bo"]))[0]
    wait(2s)
    tab.set_network(:offline)
    move_clock(2m)
    wait(1s)
    expect (time_left_on(tab) else 0s) <= 178s
    tab.set_network(:ok)
    wait(5s)
    expect time_left_on(tab) is some(left) and 171s <= left <= 173s
  })
}

test "there's no countdown for a turn that the server is about to take" {
  play(() => {
    scene = started(["ann", "bo"])
    tab = open_tabs(scene)[0]
    scene.seated[1].send(Server.stand_in.set_on_break(scene.id, 1, true))
    expect becomes_true(2s, () => tab.count(css(".countdown")) == 1)
    scene.perform()
    wait(2s)
    expect tab.has_text(css(".prompt"), "It's ") and tab.count(css(".countdown")) == 0
  })
}
