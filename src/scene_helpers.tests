// Helpers for scenes, which run the real server. account.tests has those for signing up and in.
import calls { ExportCall }
import test_tabs { BrowserTab }
import server/scenarios { TestClient, wait }
import ../share/corner { DayLength, HouseBusker, Pace }
import ../share/street
import ../share/turn { Move }
import ./account { joined, joined_as }
import ./board { Board }
import ./corners
import ./days
import ./festivals
import ./lobby

// ## A corner

// Signs these people up, and puts them on a corner that the first one hosts. Returns its id too.
// The length and the pace are a new corner's own, unless they're given.
pub fn gathered(
  names: [Str],
  corner: Str = "Market Square",
  length: DayLength? = none,
  pace: Pace? = none,
  house: [HouseBusker] = [],
) -> (Text, List<TestClient>) {
  people = List.filled_by(names.size, at => {
    fits_an_address = names[at].bytes.all(byte => byte < 128)
    if fits_an_address { joined(names[at]) } else { joined_as("user{at}", names[at]) }
  })

  host = people[0]
  id = host.send(Server.corners.open(corner))
  for guest in people[1..] { _ = guest.send(Server.corners.join(code_of(host, id))) }
  if length is some(chosen) { host.send(Server.lobby.set_length(id, chosen)) }
  if pace is some(chosen) { host.send(Server.lobby.set_pace(id, chosen)) }
  for busker in house { host.send(Server.lobby.add_house_busker(id, busker)) }
  (id, people)
}

pub fn code_of(member: TestClient, id: Str) -> Text { member.send(Server.lobby.show(id)).code }

pub fn id_of(member: TestClient, id: Str, name: Str) -> Text {
  people = member.send(Server.lobby.show(id)).people
  copy (people.first_where(person => person.name == name) else panic("they aren't there")).id
}

// ## A day

// The first day on a corner. The deal is random, so scenes look at it before they act.
// `seated` has the people in their order of play.
pub data Scene { id: Text, host: TestClient, seated: List<TestClient> }

pub fn started(names: [Str], length: DayLength = :lunch_hour) -> Scene {
  (id, people) = gathered(names, length: length)
  _ = people[0].send(Server.days.start(id))
  scene_of(id, people)
}

// `people` starts with the host.
pub fn scene_of(id: Str, people: [TestClient]) -> Scene {
  seated = people.sorted_by(person => person.send(Server.board.show(id, 1)).my_seat else 0)
  Scene { id, host: people[0], seated }
}

pub fn Scene.board(self, seat: Int = 0) -> Board { @seated[seat].send(Server.board.show(@id, 1)) }

pub fn Scene.move(self, move: Move) -> ExportCall<()> {
  Server.days.take_turn(@id, 1, @board().turns.size, move)
}

pub fn Scene.current_seat(self) -> Int { @board().turns.size % @seated.size }

// Plays the current busker's card with the most fans in the line.
pub fn Scene.perform(self) {
  seat = @current_seat()
  board = @board(seat)
  act = board.my_cards.max_by(card => board.onlookers.count(it => it.person.is_drawn_by(card)))
    else never
  @seated[seat].send(@move(:perform(act)))
}

pub fn Scene.ring_coins(self) -> Int {
  street.coins_in_ring(@board().onlookers.map(it => it.person))
}

pub fn Scene.draw_a_crowd(self) {
  while @ring_coins() == 0 { @perform() }
}

pub fn Scene.play_to_the_end(self) {
  while @board().open_turn is not none { @perform() }
}

pub fn open_tabs(scene: Scene) -> List<BrowserTab> {
  scene.seated.map(person => person.open_tab("/corners/{scene.id}/days/1"))
}

// Everyone lets their time run out, so no hat is passed for them.
pub fn let_the_day_go_by() { wait(31m) }

// ## A festival

// The first of `names` hosts, and starts a festival whose days have 3 rounds.
pub fn at_a_festival(names: [Str]) -> (Text, List<TestClient>) {
  (id, people) = gathered(names, length: :lunch_hour)
  _ = people[0].send(Server.festivals.start(id))
  (id, people)
}

// Starts a festival and lets its days go by, all but the last.
pub fn play_up_to_the_last_day(host: TestClient, id: Str) {
  _ = host.send(Server.festivals.start(id))
  standings = host.send(Server.lobby.show(id)).festival?.standings else never
  for later in 1..standings.entrants.size {
    let_the_day_go_by()
    host.send(Server.festivals.start_day(id, standings.first_day + later))
  }
}
