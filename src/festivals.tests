import tasks
import server/scenarios { TestClient, kill }
import ./account { joined }
import ./board
import ./corners
import ./lobby
import ./main { play }
import ./scene_helpers { at_a_festival, code_of, gathered, id_of, let_the_day_go_by }
import ./days

with scenarios

fn order_on(client: TestClient, id: Str, number: Int) -> List<Text> {
  client.send(Server.board.show(id, number)).buskers.map(busker => busker.name)
}

test "only the host starts a festival, with two buskers or more, when nothing is under way" {
  play(() => {
    ((id, people), (lonely_id, alone)) = (gathered(["ann", "bo", "cy"]), gathered(["di"]))
    [ann, bo, _] = people else never
    starting = Server.festivals.start(id)
    expect bo.send(starting) fails e and e.kind is :forbidden
    expect alone[0].send(starting) fails e and e.kind is :not_found
    expect alone[0].send(Server.festivals.start(lonely_id)) fails e
      and e.message.starts_with("A festival needs two buskers.")

    _ = ann.send(Server.days.start(id))
    expect ann.send(starting) fails e and e.message == "A day has already started."
    let_the_day_go_by()
    expect ann.send(Server.festivals.start_day(id, 2)) fails e and e.kind is :invalid
    expect ann.send(starting) == 1
    expect bo.send(Server.board.show(id, 2)).open_turn is not none
  })
}

test "the host starts each later day in turn, and no other day or festival meanwhile" {
  play(() => {
    (id, people) = at_a_festival(["ann", "bo", "cy"])
    [ann, bo, _] = people else never
    for number in 2..=3 {
      starting = Server.festivals.start_day(id, number)
      expect ann.send(starting) fails e and e.message == "A day has already started."
      let_the_day_go_by()
      for other in [Server.days.start(id), Server.festivals.start(id)] {
        expect ann.send(other) fails e and e.message == "A festival is under way."
      }

      expect ann.send(Server.festivals.start_day(id, number - 1)) fails e
        and e.message == "That isn't the next day."
      expect bo.send(starting) fails e and e.kind is :forbidden
      ann.send(starting)
    }

    let_the_day_go_by()
    expect festival.are_fair([1, 2, 3].map(number => order_on(bo, id, number)))
    expect ann.send(Server.festivals.start_day(id, 4)) fails e
      and e.message == "That festival has ended."
    expect ann.send(Server.days.start(id)) == 4
  })
}

test "a festival keeps its line-up, length and pace under a new host, who asks twice at once" {
  play(() => {
    (id, people) = at_a_festival(["ann", "bo", "cy"])
    [ann, bo, cy] = people else never
    let_the_day_go_by()
    ann.send(Server.lobby.set_length(id, :all_day))
    ann.send(Server.lobby.set_pace(id, :by_post))
    expect ann.send(Server.festivals.start(id)) fails e and e.message == "A festival is under way."
    for leaver in [ann, cy] { leaver.send(Server.corners.leave(id)) }
    simulate(only: [], () => {
      replies = tasks.map_index(2, _ => bo.post_call(Server.festivals.start_day(id, 2)))
      expect replies.count(reply => reply.status() == 200) == 1
      expect bo.send(Server.lobby.show(id)).days_started == 2
    })

    second = bo.send(Server.board.show(id, 2))
    expect second.rounds == 3
    expect second.buskers.map(it => (it.name, it.has_left, it.is_on_break)).sorted()
      == [("ann", true, true), ("bo", false, false), ("cy", true, true)]
    let_the_day_go_by()  // At the new pace, Bo would have had a whole day.
    bo.send(Server.festivals.start_day(id, 3))
    let_the_day_go_by()
    bo.send(Server.lobby.add_house_busker(id, :pip))
    single = bo.send(Server.board.show(id, bo.send(Server.days.start(id))))
    expect single.rounds == 12 and single.buskers.map(it => it.name).sorted() == ["Penny Pip", "bo"]
  })
}

test "of a day and a festival that are asked for at once, one starts" {
  play(() => {
    (id, people) = gathered(["ann", "bo"])
    calls = [Server.days.start(id), Server.festivals.start(id)]
    simulate(only: [], () => {
      replies = tasks.map_index(2, i => people[0].post_call(calls[i]))
      expect replies.count(reply => reply.status() == 200) == 1
      expect people[0].send(Server.lobby.show(id)).days_started == 1
    })
  })
}

test "the last person takes a festival with them" {
  play(() => {
    (id, people) = at_a_festival(["ann", "bo"])
    if each(true, false) { let_the_day_go_by() }
    tables = ["corners", "days", "festivals", "hands"]
    expect tables.all(table => scenarios.stored_rows(table).size > 0)
    people[0].send(Server.corners.leave(id))
    people[1].send(Server.corners.leave(id, is_last: true))
    expect tables.all(table => scenarios.stored_rows(table).is_empty())
  })
}

test "a latecomer watches and can be removed, but no entrant can until the host calls it off" {
  play(() => {
    ((id, people), di) = (gathered(["ann", "bo"]), joined("di"))
    [ann, bo] = people else never
    ann.send(Server.lobby.add_house_busker(id, :zora))
    calling_off = Server.festivals.call_off(id, ann.send(Server.festivals.start(id)))
    let_the_day_go_by()
    _ = di.send(Server.corners.join(code_of(ann, id)))
    ann.send(Server.lobby.add_house_busker(id, :pip))
    removals = [
      Server.corners.remove_person(id, id_of(ann, id, "bo")),
      Server.lobby.remove_house_busker(id, :zora),
    ]
    for removing in removals {
      expect ann.send(removing) fails e and e.message.starts_with("They're in the festival.")
    }

    ann.send(Server.festivals.start_day(id, 2))
    expect order_on(di, id, 2).sorted() == ["Zora the Great", "ann", "bo"]
    watched = di.send(Server.board.show(id, 2))
    expect watched.my_seat is none and watched.my_cards.is_empty()
    ann.send(Server.lobby.remove_house_busker(id, :pip))
    expect ann.send(calling_off) fails e and e.message.starts_with("A day is under way.")
    let_the_day_go_by()
    expect bo.send(calling_off) fails e and e.kind is :forbidden
    ann.send(calling_off)
    for late in [copy calling_off, Server.festivals.start_day(id, 3)] {
      expect ann.send(late) fails e and e.message == "That festival has ended."
    }

    for removing in removals { ann.send(removing) }
    expect ann.send(Server.festivals.start(id)) == 2
    expect order_on(di, id, 3).sorted() == ["ann", "di"]
    let_the_day_go_by()
    expect ann.send(calling_off) fails e and e.message == "That festival has ended."
  })
}

test "of starting the next day and calling the festival off at once, one is done" {
  play(() => {
    (id, people) = at_a_festival(["ann", "bo"])
    let_the_day_go_by()
    calls = [Server.festivals.start_day(id, 2), Server.festivals.call_off(id, 1)]
    simulate(only: [], () => {
      replies = tasks.map_index(2, i => people[0].post_call(calls[i]))
      expect replies.count(reply => reply.status() == 200) == 1
      expect people[0].send(Server.lobby.show(id)).is_day_in_play == (replies[0].status() == 200)
    })
  })
}

test "each day is played in the order that was shown at the start, through restarts" {
  set_time_limit(2m)
  size = each(4, 5, 6)
  play(() => {
    (id, people) = gathered(["ann", "bo", "cy", "di", "ed"][..size - 1], length: :lunch_hour)
    ann = people[0]
    ann.send(Server.lobby.add_house_busker(id, :pip))
    _ = ann.send(Server.festivals.start(id))
    shown = ann.send(Server.lobby.show(id)).festival?.orders else never
    expect shown.size == size
      and festival.are_fair(shown.map(order => order.map(name => Text(name))))
    for day, order in shown {
      if day > 0 { ann.send(Server.festivals.start_day(id, day + 1)) }
      expect order_on(ann, id, day + 1) == order
      let_the_day_go_by()
      kill()
      scenarios.start([])
    }
  })
}
