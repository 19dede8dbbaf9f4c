import server/scenarios
import ./board
import ./corners { gathered }
import ./days { scene_of }
import ./lobby
import ./main { play }
import ./stand_in

// Each act is expected on 40 cards and 80 coats, so the limits are five deviations below that.
test "over many deals, every act and every order of play comes up" with scenarios {
  set_time_limit(2m)
  play(() => {
    (id, people) = gathered(["ann", "bo"])
    people[0].send(Server.lobby.set_length(id, :lunch_hour))
    var cards = List<Act>(), favorites = List<Act>(), host_seats = List<Int?>()
    for _ in 0..40 {
      number = people[0].send(Server.days.start(id))
      dealt = people[0].send(Server.board.show(id, number))
      cards += dealt.my_cards
      favorites += dealt.onlookers.map(onlooker => onlooker.person.favorite)
      host_seats.push(dealt.my_seat)
      for person in people { person.send(Server.stand_in.set_on_break(id, number, true)) }
      scenarios.wait(20s)
    }

    for act in Act.all {
      expect cards.count(card => card == act) >= 15
        and favorites.count(favorite => favorite == act) >= 40
    }

    expect host_seats.has(0) and host_seats.has(1)
  })
}
