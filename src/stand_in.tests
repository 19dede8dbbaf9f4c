import tasks
import server/private_rows { Private }
import server/saved_state
import server/scenarios { kill, start, wait }
import ../share/corner { HouseBusker, Pace }
import ./account { joined }
import ./corners
import ./day { Day, Seat }
import ./days
import ./hand { Hand }
import ./lobby
import ./main { play }
import ./board
import ./scene_helpers { Scene, code_of, gathered, scene_of, started }
import ./state_helpers { pier }
import ./strategy { with_a_crowd }

with scenarios

fn breaks(scene: Scene) -> List<Bool> { scene.board().buskers.map(busker => busker.is_on_break) }

// Has the server take the next turn in a corner's day, as it falls due.
pub fn play_when_due(edit db: State, id: Str) {
  var tx = saved_state.fake_tx("", db.day_in_play(id)?.due() else panic("no day is in play"))
  take_turn(edit db, edit tx, (id, db.days_started(id)))
}

pub fn play_out(edit db: State, id: Str) {
  while db.day_in_play(id) is not none { play_when_due(edit db, id) }
}

test "when time runs out a card is played, and that busker is on a break until they move" {
  play(() => {
    scene = started(["ann", "bo"])
    late_move = scene.move(:perform(scene.board().my_cards[0]))
    wait(295s)
    expect scene.board().turns.is_empty()
    wait(10s)
    expect scene.board().turns.size == 1 and breaks(scene) == [true, false]
    expect scene.seated[0].send(late_move) fails e
      and e.message == "That turn has already been played."

    scene.perform()
    wait(4s)
    expect scene.board().turns.size == 3
    scene.perform()
    scene.perform()
    expect breaks(scene) == [false, false]
  })
}

test "a turn lasts as long as the host chose before the day began" {
  (pace, limit) = each((Pace.brisk, 30s), (Pace.easy, 5m), (Pace.by_post, 24h))
  play(() => {
    (id, people) = gathered(["ann", "bo"])
    people[0].send(Server.lobby.set_pace(id, pace))
    _ = people[0].send(Server.days.start(id))
    people[0].send(Server.lobby.set_pace(id, if pace is :brisk { :by_post } else { :brisk }))
    scene = scene_of(id, people)
    wait(limit - 2s)
    expect scene.board().turns.is_empty()
    wait(3s)
    expect scene.board().turns.size == 1
  })
}

test "a move that meets its own deadline is played once, by its busker or by the server" {
  play(() => {
    scene = started(["ann", "bo"])
    card = scene.board().my_cards[0]
    (moving, due) = (scene.move(:perform(card)), scene.board().open_turn?.due else never)
    early = each(1s, 20ms, 1ms, 0s)
    wait(due - early - Clock.now())
    simulate(only: [], () => {
      replies = tasks.map_index(2, _ => scene.seated[0].post_call(moving))
      accepted = replies.count(reply => reply.status() == 200)
      expect if early == 1s { accepted == 1 } else { accepted <= 1 }
      expect replies.count(reply => reply.contains("That turn has already been played."))
        == 2 - accepted
      wait(1s)
      expect scene.board().turns.size == 1 and breaks(scene) == [accepted == 0, false]
    })
  })
}

test "a stand-in never passes the hat, but its busker still gets their half" {
  play(() => {
    scene = started(["ann", "bo"])
    scene.seated[0].send(Server.stand_in.set_on_break(scene.id, 1, true))
    wait(4s)
    while scene.ring_coins() == 0 {
      scene.perform()
      wait(4s)
    }

    takings = scene.ring_coins()
    scene.seated[1].send(scene.move(:pass_hat))
    wait(1h)
    expect scene.board().open_turn is none
    expect scene.board().buskers.map(busker => busker.coins) == [takings / 2, (takings + 1) / 2]
  })
}

test "a break doesn't restart the clock, and is only for someone who is playing" {
  play(() => {
    (scene, cy) = (started(["ann", "bo"]), joined("cy"))
    due = scene.board().open_turn?.due
    for is_on_break in [true, false] {
      scene.seated[0].send(Server.stand_in.set_on_break(scene.id, 1, is_on_break))
    }

    expect scene.board().open_turn?.due == due

    taking_a_break = Server.stand_in.set_on_break(scene.id, 1, true)
    _ = cy.send(Server.corners.join(code_of(scene.host, scene.id)))
    expect cy.send(taking_a_break) fails e and e.message == "You're only watching this day."
    scene.play_to_the_end()
    expect scene.host.send(taking_a_break) fails e and e.message == "The day is over."
  })
}

test "a server that was down for hours costs just one turn" {
  play(() => {
    scene = started(["ann", "bo", "cy"])
    kill()
    wait(5h)
    start([])
    wait(1m)
    expect scene.board().turns.size == 1 and breaks(scene) == [true, false, false]
  })
}

test "a house busker who is playing can't be removed until the day is over" {
  play(() => {
    (id, people) = gathered(["ann"])
    ann = people[0]
    ann.send(Server.lobby.add_house_busker(id, :pip))
    ann.send(Server.stand_in.set_on_break(id, ann.send(Server.days.start(id)), true))
    expect ann.send(Server.lobby.remove_house_busker(id, :pip)) fails e
      and e.message == "They're in today's game. You can remove them once it's over."

    // Zora came too late to play, so she's free to go.
    ann.send(Server.lobby.add_house_busker(id, :zora))
    ann.send(Server.lobby.remove_house_busker(id, :zora))
    expect ann.send(Server.lobby.show(id)).house == [:pip]
    wait(1m)
    ann.send(Server.lobby.remove_house_busker(id, :pip))
    expect ann.send(Server.lobby.show(id)).house.is_empty()
  })
}

test "house buskers play a whole day" {
  play(() => {
    (id, people) = gathered(["ann"])
    ann = people[0]
    for busker in HouseBusker.all { ann.send(Server.lobby.add_house_busker(id, busker)) }
    ann.send(Server.stand_in.set_on_break(id, ann.send(Server.days.start(id)), true))
    wait(2m)
    board = ann.send(Server.board.show(id, 1))
    expect board.turns.size == 20 and board.open_turn is none
    expect board.buskers.sum(busker => busker.coins) > 0
  })
}

test "the server plays each house busker in their own manner, three seconds after the last move" {
  for (busker, coins) in [(HouseBusker.marlo, [7, 8]), (:zora, [0, 0])] {
    var db = State()
    seats: List<Seat> = [Seat { player: :person("ann") }, Seat { player: :house(busker) }]
    waiting = Day { seats, pace: :easy, game: with_a_crowd(15), turn_began: Moment.epoch() }
    db.days.put((pier, 1), waiting)
    db.put_hand((pier, 1), Private(seats[1].player.id(), Hand { cards: [:magic; 3] }))
    expect waiting.due() == Moment.epoch() + 3s

    var tx = saved_state.fake_tx("", Moment.epoch() + 3s)
    take_turn(edit db, edit tx, (pier, 1))
    expect db.days.get((pier, 1)) is some(day)
      and day.game.turns.size == 2
      and day.game.coins == coins
  }
}
