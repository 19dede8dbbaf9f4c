// Helpers for tests that work on a State, with no server. game.tests has those that build a game,
// and stand_in.tests and takeover.tests have those that run the server's jobs.
import server/saved_state
import ../share/corner { DayLength, HouseBusker }
import ./state { Corner, State }

// The id and the code of the corner that these helpers make.
pub const pier = "pier"
pub const pier_code = "PIERPIERPIER"

// The first of `people` hosts.
pub fn pier_with(
  people: [Text],
  house: [HouseBusker] = [],
  length: DayLength = :morning,
) -> Corner {
  Corner { name: "Pier", code: pier_code, host_id: people[0], people, house, length }
}

// Ann hosts Bo and Penny Pip, and a day has 3 rounds.
pub fn anns_corner() -> Corner { pier_with(["ann", "bo"], house: [:pip], length: :lunch_hour) }

// A State that has just this corner. Each of its people is named after their id.
pub fn state_with(corner: Corner) -> State {
  var db = State()
  db.corners.put(pier, corner)
  for id in corner.people { db.names.put(id, id) }
  db
}

// Returns the name of the first rule that stops `user_id` from making this edit.
pub fn broken(
  before: State,
  user_id: Str,
  after_waiting: Duration = 0s,
  role: Int = 0,
  make_edit: fn(edit State),
) -> Text? {
  var after = copy before, tx = saved_state.fake_tx(user_id, Moment.epoch() + after_waiting, role)
  make_edit(edit after)
  saved_state.run_rules(before, after, edit tx)
  tx.broken_rule.map(error => "{error.text()}")
}
