// What people have written, beside the page's own words. A browser can draw a text in another order
// than the page has it, so it isn't enough to compare texts.
import test_tabs { BrowserTab, css }
import unicode
import server/scenarios { kill, start }
import ../share/writing { Piece, is_undisturbed, written_from }
import ./account { joined, signed_in }
import ./days
import ./festivals
import ./lobby
import ./main { play }
import ./patter
import ./scene_helpers { code_of, gathered, let_the_day_go_by, scene_of }
import ./takeover

with scenarios, test_tabs

fn words_in(text: Str) -> List<Text> {
  unicode
    .split_where(text, c => not unicode.is_letter(c) and not c.is_digit())
    .filter(word => word != "")
    .map(word => Text(word))
}

// The words and figures in the first `width` pixels of a line, from left to right. A test can't ask
// where a word is, so this double-clicks its way along, and pastes each selection into the chat
// box.
fn words_as_drawn(tab: BrowserTab, line: Str, width: F64, step: Int = 7) -> List<Text> {
  var words = List<Text>()
  for x in 3..(width.to_int() else never) by step {
    tab.point_at(css(line), F64(x), 10.0)
    tab.double_click(css(line))
    tab.press("ctrl+c")
    tab.type("Say something", "")
    tab.press("ctrl+v")
    for word in words_in(tab.value("Say something")) {
      if words.last() != word { words.push(word) }
    }
  }

  words
}

const right_to_left: [Str] = ["Ann", "אלכסנדרה", "דן"]

test "a festival's orders are drawn from left to right as they're played" {
  set_time_limit(5m)
  width = each(1280, 390)
  play(() => {
    (id, people) = gathered(right_to_left, corner: "Dock", length: :lunch_hour)
    _ = people[0].send(Server.festivals.start(id))
    tab = people[0].open_tab("/corners/{id}")
    tab.resize(width, 800)
    for day, order in people[0].send(Server.lobby.show(id)).festival?.orders else never {
      expect words_as_drawn(tab, ".orders > :nth-child({day + 1}) dd", 140.0)
        == words_in(order.join(" "))
    }
  })
}

test "a remark comes whole after its speaker, and a corner's card has its names in order" {
  set_time_limit(3m)
  play(() => {
    (id, people) = gathered(right_to_left, corner: "Dock", length: :lunch_hour)
    people[2].send(Server.patter.say(id, "5 coins if you pass"))
    tab = people[0].open_tab("/corners/{id}")
    expect words_as_drawn(tab, ".remarks p", 130.0, step: 3)
      == ["דן", "5", "coins", "if", "you", "pass"]
    tab.visit("/")
    card = copy tab.texts(css(".corner-card p"))[0]  // A click on it would follow its link.
    expect is_undisturbed(card) and words_in(card) == ["Ann", "אלכסנדרה", "דן"]
  })
}

test "a right-to-left name has its own initial, and its place when the league is sorted" {
  play(() => {
    (id, people) = gathered(["דן", "Bo", "Ann דן"], corner: "Dock", length: :lunch_hour)
    _ = people[0].send(Server.days.start(id))
    let_the_day_go_by()
    tab = people[0].open_tab("/corners/{id}/days/1")
    expect tab.texts(css(".avatar")).sorted() == ["Aד", "B", "ד", "ד"]
    tab.click("To the corner")
    expect tab.texts(css(".avatar")) == ["ד", "ד", "B", "Aד"]
    tab.click("Busker")
    expect tab.texts(css(".league td.wrap")).map(name => words_in(name)[0]) == ["Ann", "Bo", "דן"]
  })
}

test "saved names that would reverse a line leave the account of a hat reading forwards" {
  set_time_limit(3m)
  play(() => {
    (id, people) = gathered(
      ["Ann", "Bo\u{202e}", "Cy\u{2069}\u{202e}"],
      corner: "Dock\u{202e}",
      length: :lunch_hour,
    )
    kill()
    start([])
    _ = people[0].send(Server.days.start(id))
    scene = scene_of(id, people)
    names = scene.board().buskers.map(busker => words_in(busker.name).join(" "))
    while scene.ring_coins() == 0 or names[scene.current_seat()] != "Bo" { scene.perform() }
    (coins, partner) = (scene.ring_coins(), copy names[(scene.current_seat() + 2) % 3])
    people[1].send(scene.move(:pass_hat))
    shares = "{(coins + 1) / 2} to Bo and {coins / 2} to {partner}"
    account = "Bo passed the hat for {coins} coins: {shares}."
    tab = people[0].open_tab("/corners/{id}/days/1")
    expect words_as_drawn(tab, ".latest p", tab.bounding_box(css(".latest p")).width)
      == words_in(account)
    expect tab.texts(css(".latest p, .diary li:first-child p")) == [account, account]
  })
}

// An avatar's initials have a box to themselves.
fn expect_undisturbed(tab: BrowserTab) {
  texts = tab.texts(css("body :not(.avatar, .avatar *, svg *, :has(.avatar))")) + [tab.title()]
  expect texts.any(text => text.contains("Zed"))
  expect texts.filter(text => not is_undisturbed(text)) == []
}

// share/writing.tests draws other mixtures. These find any place that doesn't go through it.
test "whatever people name themselves or their corner, or say, it disturbs no screen" {
  set_time_limit(3m)
  written = "Zed{each(Text(Piece.hebrew.text), written_from(Piece.all))}"
  play(() => {
    (id, people) = gathered([written, written], corner: written, length: :lunch_hour)
    [host, guest] = people else never
    guest.send(Server.patter.say(id, written))
    guest.send(Server.takeover.ask(id))
    expect_undisturbed(joined("di").open_tab("/join/{code_of(host, id)}"))
    expect_undisturbed(signed_in("admin").open_tab("/people"))

    host.send(Server.lobby.set_length(id, :all_day))
    _ = host.send(Server.festivals.start(id))
    scene = scene_of(id, people)
    while scene.ring_coins() == 0 or scene.ring_coins() % 2 == 1 { scene.perform() }  // for a tie
    tab = guest.open_tab("/corners/{id}/days/1")
    expect_undisturbed(tab)
    scene.seated[scene.current_seat()].send(scene.move(:pass_hat))
    scene.play_to_the_end()
    tab.visit("/corners/{id}")
    expect_undisturbed(tab)
    host.send(Server.festivals.start_day(id, 2))
    let_the_day_go_by()
    for address in ["/", "/corners/{id}/days/1", "/corners/{id}/days/2", "/corners/{id}"] {
      tab.visit(address)
      expect_undisturbed(tab)
    }

    expect tab.has_text(css(".winner"), "share the festival")
    tab.click("Leave the corner")
    expect_undisturbed(tab)
  })
}

test "a remark can't pile its accents up over the ones before it" {
  play(() => {
    (id, people) = gathered(["Ann"], corner: "Dock", length: :lunch_hour)
    people[0].send(Server.patter.say(id, "y" + "\u{30a}".repeat(199)))
    expect people[0].open_tab("/corners/{id}").texts(css(".remarks p"))
      == ["Ann: y" + "\u{30a}".repeat(5)]
  })
}
