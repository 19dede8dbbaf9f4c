// Leaving a corner in the middle of a day, and coming back to it.
import calls
import tasks
import test_tabs { css }
import server/backend { fake_user }
import server/private_rows { Private }
import server/saved_state
import server/scenarios { becomes_true, stored_rows, wait }
import ../share/turn { Move }
import ./board
import ./corners
import ./day { Day, Seat }
import ./days
import ./game { Game, fan }
import ./hand { Hand }
import ./history
import ./lobby
import ./main { play }
import ./patter
import ./scene_helpers { gathered, id_of, started }
import ./stand_in { play_out, play_when_due }
import ./state { State }
import ./state_helpers { pier, pier_code, pier_with, state_with }

with scenarios

// Bo, Cy and Ann have three rounds to play, in that order. Only magic will draw anyone.
fn day_by_post() -> State {
  var db = state_with(pier_with(["ann", "bo", "cy"]))
  names = ["bo", "cy", "ann"]
  for seat, name in names {
    db.put_hand((pier, seat), Private(name, Hand { cards: [:juggling, :magic, :juggling] }))
  }

  other = fan(:music, 1)
  db.days.put((pier, 1), Day {
    seats: names.map(name => Seat { player: :person(name) }),
    pace: :by_post,
    game: Game(3, 3, [fan(:magic, 6), fan(:magic, 3), other, other, other, other]),
    turn_began: Moment.epoch(),
  })

  db
}

fn move(edit db: State, name: Str, after: Duration, chosen: Move) {
  var tx = saved_state.fake_tx(name, Moment.epoch() + after)
  turns = db.days.get((pier, 1))?.game.turns.size else never
  days.take_turn(fake_user(name), edit db, edit tx, pier, 1, turns, chosen)
}

// Bo performs, Cy leaves, his stand-in draws 9 coins, and Ann passes the hat.
fn after_anns_hat() -> State {
  var db = day_by_post()
  move(edit db, "bo", 1m, :perform(:juggling))
  corners.leave(fake_user("cy"), edit db, pier)
  expect db.day_in_play(pier)?.due() == Moment.epoch() + 1m + 3s
  play_when_due(edit db, pier)
  move(edit db, "ann", 2m, :pass_hat)
  db
}

test "someone who has left still gets their half, and that day counts for them in the league" {
  var db = after_anns_hat()
  (ann, cy) = (fake_user("ann"), fake_user("cy"))
  expect board.show(ann, db, pier, 1).buskers.map(it => (it.name, it.coins, it.has_left))
    == [("bo", 0, false), ("cy", 4, true), ("ann", 5, false)]

  play_when_due(edit db, pier)
  expect db.day_in_play(pier)?.is_turn_of("cy") == true
  expect board.show(cy, db, pier, 1) fails calls.CallError(e) and e.kind is :not_found
  expect patter.list(cy, db, pier) fails calls.CallError(e) and e.kind is :not_found
  expect stand_in.set_on_break(cy, edit db, pier, 1, false) fails calls.CallError(e)
    and e.kind is :not_found
  for chosen in [Move.pass_hat, :perform(:juggling)] {
    expect move(edit db, "cy", 25h, chosen) fails calls.CallError(e) and e.kind is :not_found
  }

  play_out(edit db, pier)
  expect history.show(ann, db, pier).records.map(it => (it.name, it.days, it.coins))
    == [("ann", 1, 5), ("cy", 1, 4), ("bo", 1, 0)]

  var tx = saved_state.fake_tx("ann", Moment.epoch() + 100h)
  number = days.start(ann, edit db, edit tx, pier)
  expect board.show(ann, db, pier, number).buskers.map(it => it.name).sorted() == ["ann", "bo"]
}

test "someone who rejoins has their seat, coins and hand, and is on a break until they end it" {
  var db = after_anns_hat()
  cy = fake_user("cy")
  _ = corners.join(cy, edit db, pier_code)
  back = board.show(cy, db, pier, 1)
  expect back.my_seat == 1 and back.my_cards.size == 3
  expect back.my_cards[..2] == [:juggling, :juggling]
  expect back.buskers[1].coins == 4 and back.buskers[1].is_on_break and not back.buskers[1].has_left

  if each(true, false) {
    stand_in.set_on_break(cy, edit db, pier, 1, false)
  } else {
    move(edit db, "bo", 3m, :perform(:magic))
    move(edit db, "cy", 3m + 1s, :perform(:juggling))
  }

  expect not board.show(cy, db, pier, 1).buskers[1].is_on_break
}

test "the server plays a leaver's card three seconds into their turn" {
  play(() => {
    scene = started(["ann", "bo", "cy"])
    scene.perform()
    wait(1s)
    scene.seated[1].send(Server.corners.leave(scene.id))
    wait(1500ms)
    expect scene.board().turns.size == 1
    wait(1s)
    expect scene.board().turns.size == 2 and scene.board().turns[1].outcome is :performed(..)
  })
}

test "a host who leaves hands on, and the day plays to its end" with test_tabs {
  play(() => {
    (id, people) = gathered(["ann", "bo", "cy"])
    [ann, bo, _] = people else never
    _ = ann.send(Server.days.start(id))
    expect ann.send(Server.corners.remove_person(id, id_of(ann, id, "cy"))) fails e
      and e.message.starts_with("They're in today's game.")

    (leaving, watching) = (ann.open_tab("/corners/{id}"), bo.open_tab("/corners/{id}/days/1"))
    leaving.click("Leave the corner")
    expect leaving.has_text(css("dialog"), "A stand-in will play your cards")
    leaving.click("Leave")
    expect leaving.address() == "/" and leaving.count(css(".corner-card")) == 0
    expect becomes_true(2s, () => watching.has_text(css(".busker", showing: "ann"), "Has left"))
    expect watching.count(css(".busker", showing: "Has left")) == 1
    watching.close()

    expect bo.send(Server.lobby.show(id)).is_host
    wait(15m)
    expect bo.send(Server.board.show(id, 1)).turns.size == 15
  })
}

test "the last person takes an unfinished day with them, and other corners play on" with test_tabs {
  play(() => {
    (other, (id, people)) = (started(["ann", "bo"]), gathered(["di"]))
    di = people[0]
    di.send(Server.lobby.add_house_busker(id, :pip))
    di.send(Server.lobby.add_house_busker(id, :marlo))
    di.send(Server.patter.say(id, "Hello"))
    _ = di.send(Server.days.start(id))
    tables = ["corners", "days", "hands", "remarks"]
    expect tables.all(table => stored_rows(table).any(row => row.key.contains(id)))

    tab = di.open_tab("/corners/{id}")
    tab.click("Leave the corner")
    expect tab.has_text(css("dialog"), "the corner and its history will be deleted")
    tab.click("Leave")
    wait(301s)
    expect not tables.any(table => stored_rows(table).any(row => row.key.contains(id)))
    expect other.board().turns.size == 1
  })
}

test "two people leave just as a turn falls due, and the one who stays isn't held up" {
  play(() => {
    scene = started(["ann", "bo", "cy"])
    due = scene.board().open_turn?.due else never
    wait(due - each(20ms, 0s) - Clock.now())
    simulate(only: [], () => {
      replies = tasks.map_index(2, i => scene.seated[i].post_call(Server.corners.leave(scene.id)))
      expect replies.all(reply => reply.status() == 200)
      wait(5s)
      expect scene.board(2).open_turn?.seat == 2 and scene.board(2).turns.size == 2
      expect scene.seated[2].send(Server.lobby.show(scene.id)).is_host
    })
  })
}
