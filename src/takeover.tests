import test_tabs
import server/scenarios { TestClient, wait }
import ./account { signed_in }
import ./corners { gathered, id_of }
import ./days
import ./main { play }
import ./people
import ./board

with scenarios

fn disable(client: TestClient, id: Str, name: Str) {
  signed_in("admin").send(Server.people.set_disabled(id_of(client, id, name), true))
}

fn ask_on_the_page(client: TestClient, id: Str) {
  tab = client.open_tab("/corners/{id}")
  tab.click("Ask to take over")
  tab.click("Ask")
  tab.close()
}

test "a corner whose host is disabled can start a day again" with test_tabs {
  play(() => {
    (id, people) = gathered(["ann", "bo", "cy"])
    cy = people[2]
    disable(cy, id, "ann")
    ask_on_the_page(cy, id)
    wait(168h + 1s)
    expect cy.send(Server.days.start(id)) == 1
  })
}

type Absence = disabled | silent | gone_in_mid_day

test "however a host goes missing, any one of the others can get a day started in a week"
    with test_tabs {
  (absence, asker) = (each(Absence.disabled, :silent, :gone_in_mid_day), each(1, 2))
  play(() => {
    (id, people) = gathered(["ann", "bo", "cy"])
    match absence {
      :disabled => disable(people[0], id, "ann")
      :silent => {}
      :gone_in_mid_day => _ = people[0].send(Server.days.start(id))
    }

    ask_on_the_page(people[asker], id)
    wait(168h + 1s)
    number = people[asker].send(Server.days.start(id))
    expect people[asker].send(Server.board.show(id, number)).buskers.size == 3
  })
}
