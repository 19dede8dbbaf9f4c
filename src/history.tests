import test_tabs { css }
import server/scenarios { becomes_true, wait }
import ./account { joined }
import ./board { open_tabs }
import ./days { Scene, started }
import ./main { play }
import ./stand_in

with scenarios, test_tabs

// One hat is passed. Returns the coins that each seat should have, worked out from the ring.
fn play_one_hat(scene: Scene) -> List<Int> {
  scene.draw_a_crowd()
  (seat, takings) = (scene.current_seat(), scene.ring_coins())
  scene.seated[seat].send(scene.move(:pass_hat))
  scene.play_to_the_end()
  var coins = List.filled(3, 0)
  coins[seat] = (takings + 1) / 2
  coins[(seat + 2) % 3] = takings / 2
  coins
}

// Everyone takes a break, so no hat is passed, and the day is a tie at no coins.
fn idle_through(scene: Scene, number: Int) {
  for person in scene.seated {
    person.send(Server.stand_in.set_on_break(scene.id, number, true))
  }

  wait(1m)
}

test "the league adds up the finished days, and counts a tie as a win for each" {
  set_time_limit(2m)
  play(() => {
    scene = started(["ann", "bo", "cy"])
    (coins, names) = (play_one_hat(scene), scene.board().buskers.map(busker => busker.name))
    best = coins.max() else never
    idle_through(scene, scene.host.send(Server.days.start(scene.id)))
    _ = scene.host.send(Server.days.start(scene.id))

    tab = scene.host.open_tab("/corners/{scene.id}")
    rows = tab.texts(css(".league tbody td")).chunks(4).map(cells => cells.join(" "))
    expected = [0, 1, 2].map(
      seat => "{names[seat]} 2 {if coins[seat] == best { 2 } else { 1 }} {coins[seat]}"
    )
    expect rows.sorted() == expected.sorted() and rows[0].ends_with(" 2 2 {best}")

    cells = tab.texts(css(".past-days tbody td"))
    winners = [0, 1, 2].filter(seat => coins[seat] == best).map(seat => copy names[seat])
    expect cells.size == 8 and cells[0] == "Day 2" and cells[2] == "0"
    expect cells[4..7] == ["Day 1", winners.join(", "), "{best}"]
    expect joined("di").send(Server.history.show(scene.id)) fails e and e.kind is :not_found
  })
}

test "the host starts another day from the results, and the others follow" {
  set_time_limit(2m)
  play(() => {
    scene = started(["ann", "bo"])
    (tabs, host_seat) =
      (open_tabs(scene), scene.board().buskers.find_where(it => it.name == "ann") else never)
    (ann, bo) = (tabs[host_seat], tabs[1 - host_seat])
    scene.play_to_the_end()
    wait(2s)
    expect bo.has_text(css(".results h2"), "share the day")
      and not bo.is_visible("Play another day")
    ann.click("Play another day")
    expect becomes_true(2s, () => bo.address() == "/corners/{scene.id}/days/2")
  })
}

test "the first screen says where it's your turn, and leads there" {
  play(() => {
    scene = started(["ann", "bo"])
    (first, second) = (scene.seated[0].open_tab("/"), scene.seated[1].open_tab("/"))
    expect first.texts(css(".corner-card .badge")) == ["Your turn"]
    expect second.texts(css(".corner-card .badge")) == ["Day 1 is under way"]
    first.click("Market Square")
    expect first.address() == "/corners/{scene.id}/days/1"
    scene.play_to_the_end()
    expect becomes_true(2s, () => second.texts(css(".corner-card .badge")) == ["1 day played"])
  })
}
