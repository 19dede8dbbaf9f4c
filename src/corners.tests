import test_tabs { css, open_tab }
import server/scenarios { anonymous, kill, start }
import ./account { join_by_form, joined }
import ./main { play }

with scenarios

test "a newcomer opens corners, and sees the newest first" with test_tabs {
  play(() => {
    tab = open_tab("/")
    join_by_form(tab, "ann")
    expect tab.has_text(css(".empty"), "You aren't on a corner yet.")
    for name in ["Market Square", "The Pier"] {
      tab.visit("/")
      tab.type("Name your corner", name)
      tab.click("Open a corner")
    }

    tab.visit("/")
    expect tab.texts(css(".corner-card h3")) == ["The Pier", "Market Square"]
  })
}

test "a corner is opened once, even if that's sent again after the server is killed" {
  play(() => {
    ann = joined("ann")
    same_call = ann.with_header("idempotency-key", "k1")
    id = same_call.send(Server.corners.open("Market Square"))
    kill()
    start([])
    expect same_call.send(Server.corners.open("Market Square")) == id
    expect ann.send(Server.corners.mine()).size == 1
    expect joined("bo").send(Server.corners.mine()).is_empty()
    expect anonymous().send(Server.corners.mine()) fails e and e.kind is :signed_out
  })
}

test "nobody is on more than 20 corners" {
  play(() => {
    ann = joined("ann")
    for number in 1..=20 { _ = ann.send(Server.corners.open("Corner {number}")) }
    expect ann.send(Server.corners.open("One more")) fails e
      and e.message == "You're already on 20 corners. Leave one first."
  })
}
