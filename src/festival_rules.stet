// How a saved festival may change, and who plays its days. `State.rules` holds every change to
// these.
import server/saved_state { Tx }
import ./festival { Festival }
import ./state { State }

// Each rule's words, and the function below that tests it.
pub fn enforce(before: State, after: State, edit tx: Tx) {
  only_the_host_starts_it = tx.keeps_rule(
    "only the host starts a festival, for all who are dealt in, and it's kept as long as its corner",
    host_starts(before, after, tx.user_id),
  )
  proved require only_the_host_starts_it

  terms_are_fixed = tx.keeps_rule(
    "a festival only changes by its host calling it off, between its days",
    keep_their_terms(before, after, tx.user_id),
  )
  proved require terms_are_fixed

  days_are_as_drawn = tx.keeps_rule(
    "a festival's day has its length, its pace and the order that was drawn",
    set_their_days(before, after),
  )
  proved require days_are_as_drawn

  entrants_are_not_removed = tx.keeps_rule(
    "no entrant is removed while their festival is under way",
    keep_their_entrants(before, after, tx.user_id),
  )
  proved require entrants_are_not_removed
}

// Nobody is on a corner twice, so with an entrant for each who is dealt in, nobody is entered
// twice.
fn host_starts(before: State, after: State, user_id: Str) -> Bool {
  after.festivals.all_changes(before.festivals, ((corner_id, number), was, now) => {
    festival = now else return not after.corners.has(corner_id)
    if was is not none { return true }
    before.corners.get(corner_id) is some(corner)
      and corner.host_id == user_id
      and before.festival_under_way(corner_id) is none
      and number == before.festivals_started(corner_id) + 1
      and festival.first_day == before.days_started(corner_id) + 1
      and after.days.has((corner_id, festival.first_day))
      and festival.called_off_after is none
      and festival.length == corner.length
      and festival.pace == corner.pace
      and festival.entrants.size == corner.line_up_size()
      and corner.people.all(id => festival.entrants.has(:person(id)) != corner.sitting_out.has(id))
      and corner.house.all(busker => festival.entrants.has(:house(busker)))
  })
}

// So one that has ended never changes, and nor do its days, which are over.
fn keep_their_terms(before: State, after: State, user_id: Str) -> Bool {
  after.festivals.all_changes(before.festivals, ((corner_id, _), old_festival, new_festival) => {
    (some(was), some(now)) = (old_festival, new_festival) else return true
    before.corners.get(corner_id)?.host_id == user_id
      and not before.has_ended(corner_id, was)
      and before.day_in_play(corner_id) is none
      and now == Festival { ..was, called_off_after: before.days_started(corner_id) }
  })
}

// So no other day can start meanwhile. `day_rules.keeps_terms` keeps each day as it began.
fn set_their_days(before: State, after: State) -> Bool {
  after.days.all_changes(before.days, ((corner_id, number), was, now) => {
    (none, some(day)) = (was, now) else return true
    festival = after.festival_under_way(corner_id) else return true
    festival.first_day <= number <= festival.last_day()
      and day.seats.map(seat => seat.player) == festival.order(number - festival.first_day)
      and day.game.rounds == festival.length.rounds
      and day.pace == festival.pace
  })
}

// They can still leave. A corner that closes takes its festival with it.
fn keep_their_entrants(before: State, after: State, user_id: Str) -> Bool {
  after.corners.all_changes(before.corners, (id, old_corner, new_corner) => {
    (some(was), some(now)) = (old_corner, new_corner) else return true
    festival = before.festival_under_way(id) else return true
    festival.entrants.all(
      player => now.has(player) or not was.has(player) or player == :person(user_id)
    )
  })
}
