import calls
import tasks
import server/scenarios { kill, start }
import ../share/corner { DayLength }
import ../share/street { Act }
import ./account { joined }
import ./board
import ./corners
import ./lobby
import ./main { play }
import ./scene_helpers { code_of, gathered, id_of, scene_of, started }

with scenarios

test "only the host starts a day, with two buskers or more, and one day at a time" {
  play(() => {
    ((id, people), bo) = (gathered(["ann"]), joined("bo"))
    (ann, starting) = (copy people[0], Server.days.start(id))
    expect ann.send(starting) fails e and e.message.starts_with("A day needs two buskers.")
    _ = bo.send(Server.corners.join(code_of(ann, id)))
    expect bo.send(starting) fails e and e.kind is :forbidden
    expect ann.send(starting) == 1
    expect ann.send(starting) fails e and e.message == "A day has already started."
  })
}

test "only the current busker can play or collect, and the hat is split with the one before" {
  play(() => {
    scene = started(["ann", "bo", "cy"])
    scene.draw_a_crowd()
    (seat, takings) = (scene.current_seat(), scene.ring_coins())
    for other in [(seat + 1) % 3, (seat + 2) % 3] {
      for move in [Move.pass_hat, :perform(scene.board(other).my_cards[0])] {
        expect scene.seated[other].send(scene.move(move)) fails e
          and e.message == "It isn't your turn."
      }
    }

    scene.seated[seat].send(scene.move(:pass_hat))
    coins = [0, 1, 2].map(offset => scene.board().buskers[(seat + offset) % 3].coins)
    expect coins == [(takings + 1) / 2, 0, takings / 2]
    expect scene.seated[(seat + 1) % 3].send(scene.move(:pass_hat)) fails e
      and e.message.starts_with("There's nobody in the ring to pay.")
  })
}

test "a card has to be in the hand, and is replaced when it's played" {
  play(() => {
    scene = started(["ann", "bo", "cy"])
    while Act.all.all(act => scene.board(scene.current_seat()).my_cards.has(act)) {
      scene.perform()
    }

    seat = scene.current_seat()
    cards = scene.board(seat).my_cards
    missing = Act.all.first_where(act => not cards.has(act)) else never
    expect scene.seated[seat].send(scene.move(:perform(missing))) fails e
      and e.message == "You don't have that card."
    scene.seated[seat].send(scene.move(:perform(cards[0])))
    expect scene.board(seat).my_cards.size == 3 and scene.board(seat).my_cards[..2] == cards[1..]
  })
}

test "when everyone grabs the hat at once, from two devices each, the crowd pays once" {
  play(() => {
    scene = started(["ann", "bo", "cy"])
    scene.draw_a_crowd()
    (takings, passing) = (scene.ring_coins(), scene.move(:pass_hat))
    simulate(only: [], () => {
      replies = tasks.map_index(6, i => scene.seated[i % 3].post_call(passing))
      expect replies.count(reply => reply.status() == 200) == 1
      expect scene.board().buskers.sum(busker => busker.coins) == takings
    })
  })
}

test "someone who leaves just as the day starts has either no seat or a stand-in" {
  play(() => {
    (id, people) = gathered(["ann", "bo", "cy"])
    simulate(only: [], () => {
      replies = tasks.map_index(3, i => if i < 2 {
        people[0].post_call(Server.days.start(id))
      } else {
        people[2].post_call(Server.corners.leave(id))
      })

      expect replies[..2].count(reply => reply.status() == 200) == 1
      expect replies[2].status() == 200
      expect people[0].send(Server.lobby.show(id)).people.map(it => it.name) == ["ann", "bo"]
      seated = people[0].send(Server.board.show(id, 1)).buskers
      expect seated.filter(it => not it.has_left).map(it => it.name).sorted() == ["ann", "bo"]
      expect seated.all(it => it.is_on_break == (it.name == "cy"))
    })
  })
}

test "a hat is collected once, even if the server crashes or its disk fails" {
  play(() => {
    scene = started(["ann", "bo"])
    scene.draw_a_crowd()
    (takings, passing, turns) =
      (scene.ring_coins(), scene.move(:pass_hat), scene.board().turns.size)
    same_call = scene.seated[scene.current_seat()].with_header("idempotency-key", "hat")
    _ = simulate(() => same_call.post_call(passing))
    same_call.send(passing)
    expect scene.board().buskers.sum(busker => busker.coins) == takings
    expect scene.board().turns.size == turns + 1
  })
}

test "a move from a screen that's a whole round behind is refused" {
  play(() => {
    scene = started(["ann", "bo"])
    scene.perform()
    scene.perform()
    stale = Server.days.take_turn(scene.id, 1, 0, :perform(scene.board().my_cards[0]))
    expect scene.seated[0].send(stale) fails e and e.message == "That turn has already been played."
  })
}

test "a day has as many rounds as its length says, and everyone gets one turn in each" {
  (length, rounds) = each(
    (DayLength.lunch_hour, 3),
    (DayLength.morning, 5),
    (DayLength.afternoon, 8),
    (DayLength.all_day, 12),
  )

  play(() => {
    scene = started(["ann", "bo"], length: length)
    scene.play_to_the_end()
    expect scene.board().turns.map(turn => turn.seat) == List.filled_by(2 * rounds, at => at % 2)
  })
}

test "a day keeps the length that it began with, outlasts a restart, and then stays over" {
  play(() => {
    scene = started(["ann", "bo"])
    scene.host.send(Server.lobby.set_length(scene.id, :all_day))
    scene.perform()
    before = scene.board()
    kill()
    start([])
    expect scene.board() == before
    scene.play_to_the_end()
    expect scene.board().turns.size == 6
    expect scene.seated[0].send(scene.move(:pass_hat)) fails e and e.message == "The day is over."

    expect scene.host.send(Server.days.start(scene.id)) == 2
    expect scene.host.send(Server.board.show(scene.id, 2)).rounds == 12
    expect scene.board().turns.size == 6 and scene.board().my_cards.is_empty()
  })
}

test "a latecomer only watches, and nobody who is playing is removed until the day is over" {
  play(() => {
    (scene, cy) = (started(["ann", "bo"]), joined("cy"))
    (id, watching) = (copy scene.id, Server.board.show(scene.id, 1))
    expect cy.send(watching) fails e and e.kind is :not_found
    expect cy.send(scene.move(:pass_hat)) fails e and e.kind is :not_found
    _ = cy.send(Server.corners.join(code_of(scene.host, id)))
    expect cy.send(watching).my_seat is none and cy.send(watching).my_cards.is_empty()
    expect cy.send(scene.move(:pass_hat)) fails e and e.message == "It isn't your turn."
    scene.host.send(Server.corners.remove_person(id, id_of(cy, id, "cy")))
    expect cy.send(watching) fails e and e.kind is :not_found

    removing_bo = Server.corners.remove_person(id, id_of(scene.host, id, "bo"))
    expect scene.host.send(removing_bo) fails e
      and e.message.starts_with("They're in today's game.")
    scene.play_to_the_end()
    scene.host.send(removing_bo)
    scene.host.send(Server.corners.leave(id, is_last: true))
  })
}

test "a host who starts each day at once can't keep a player from leaving" {
  play(() => {
    (id, people) = gathered(["ann", "bo", "cy"], length: :lunch_hour)
    [ann, _, cy] = people else never
    _ = ann.send(Server.days.start(id))
    scene_of(id, people).play_to_the_end()
    _ = ann.send(Server.days.start(id))
    cy.send(Server.corners.leave(id))
    expect cy.send(Server.corners.mine()).is_empty()
  })
}
