import test_tabs
import server/scenarios { TestClient, wait }
import ./account { signed_in }
import ./corners { gathered, id_of }
import ./days
import ./lobby
import ./main { play }
import ./people

with scenarios

fn disable(client: TestClient, id: Str, name: Str) {
  signed_in("admin").send(Server.people.set_disabled(id_of(client, id, name), true))
}

fn ask_on_the_page(client: TestClient, id: Str) {
  tab = client.open_tab("/corners/{id}")
  tab.click("Ask to take over")
  tab.click("Ask")
  tab.close()
}

test "a corner whose host is disabled can start a day again" with test_tabs {
  play(() => {
    (id, people) = gathered(["ann", "bo", "cy"])
    cy = people[2]
    disable(cy, id, "ann")
    ask_on_the_page(cy, id)
    wait(168h + 1s)
    expect cy.send(Server.days.start(id)) == 1
  })
}
