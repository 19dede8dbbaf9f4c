// How a saved festival may change, and who plays its days. `State.rules` holds every change to
// these.
import ./state { State }

// Nobody is on a corner twice, so with as many entrants as buskers, nobody is entered twice.
pub fn host_starts(before: State, after: State, user_id: Str) -> Bool {
  after.festivals.all_changes(before.festivals, ((corner_id, number), was, now) => {
    festival = now else return not after.corners.has(corner_id)
    if was is not none { return true }
    before.corners.get(corner_id) is some(corner)
      and corner.host_id == user_id
      and before.festival_under_way(corner_id) is none
      and number == before.festivals_started(corner_id) + 1
      and festival.first_day == before.days_started(corner_id) + 1
      and after.days.has((corner_id, festival.first_day))
      and festival.length == corner.length
      and festival.pace == corner.pace
      and festival.entrants.size == corner.busker_count()
      and corner.people.all(id => festival.entrants.has(:person(id)))
      and corner.house.all(busker => festival.entrants.has(:house(busker)))
  })
}

pub fn keep_their_terms(before: State, after: State) -> Bool {
  after.festivals.all_changes(before.festivals, (_, was, now) => was is none or now is none)
}

// So no other day can start meanwhile. `day_rules.keeps_terms` keeps each day as it began.
pub fn set_their_days(before: State, after: State) -> Bool {
  after.days.all_changes(before.days, ((corner_id, number), was, now) => {
    (none, some(day)) = (was, now) else return true
    festival = after.festival_under_way(corner_id) else return true
    festival.first_day <= number <= festival.last_day()
      and day.seats.map(seat => seat.player) == festival.order(number - festival.first_day)
      and day.game.rounds == festival.length.rounds
      and day.pace == festival.pace
  })
}
