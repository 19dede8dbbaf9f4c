// How a saved corner and its talk may change. `State.rules` holds every change to these.
import server/saved_state { Tx }
import ../share/corner { max_buskers }
import ./day_rules { the_server }
import ./state { Corner, State, Takeover }

// Each rule's words, and the function below that tests it.
pub fn enforce(before: State, after: State, edit tx: Tx) {
  nothing_is_left_behind = tx.keeps_rule(
    "a corner that's closed leaves nothing behind",
    leave_nothing_behind(before, after),
  )
  proved require nothing_is_left_behind

  remarks_are_their_authors = tx.keeps_rule(
    "people speak only for themselves, on their own corners",
    speaks_for_self(before, after, tx.user_id),
  )
  proved require remarks_are_their_authors

  only_the_host_changes_it = tx.keeps_rule(
    "only its host can change a corner, though anyone can come, go, sit out or ask to take over",
    host_decides(before, after, tx.user_id),
  )
  proved require only_the_host_changes_it

  // Coming and going
  players_are_not_removed = tx.keeps_rule(
    "nobody is removed while they're playing",
    keep_their_players(before, after, tx.user_id),
  )
  proved require players_are_not_removed

  leavers_are_on_a_break = tx.keeps_rule(
    "someone who leaves goes on a break, and the game is as they left it",
    leavers_go_on_a_break(before, after, tx.user_id),
  )
  proved require leavers_are_on_a_break

  coming_is_a_choice = tx.keeps_rule(
    "only you can put yourself on a corner",
    people_choose_to_come(before, after, tx.user_id),
  )
  proved require coming_is_a_choice

  sitting_out_is_a_choice = tx.keeps_rule(
    "only you decide whether you're sitting out",
    people_choose_to_sit_out(before, after, tx.user_id),
  )
  proved require sitting_out_is_a_choice

  removals_change_the_code =
    tx.keeps_rule("a removal changes the code", people_go_fairly(before, after, tx.user_id))
  proved require removals_change_the_code

  // The host and the code
  hosts_are_replaced_fairly = tx.keeps_rule(
    "a host is replaced only by leaving, or by a request that has stood for a week",
    keep_their_hosts(before, after, tx.user_id, tx.now),
  )
  proved require hosts_are_replaced_fairly

  takeovers_are_honest = tx.keeps_rule(
    "a request to take over is its asker's own, waits from then, and ends with its host",
    requests_are_honest(before, after, tx.user_id, tx.now),
  )
  proved require takeovers_are_honest

  codes_are_long =
    tx.keeps_rule("a new code is too long to guess", new_codes_are_long(before, after))
  proved require codes_are_long
}

pub fn are_well_formed(before: State, after: State) -> Bool {
  after.corners.all_changes(before.corners, (_, _, changed) => {
    corner = changed else return true
    is_well_formed(corner)
  })
}

pub spec fn all_are_well_formed(db: State) -> Bool {
  every id: Text {
    if db.corners.row(id) is some(corner) { is_well_formed(corner) }
  }
}

pub proof fn a_new_server_is_well_formed() { claim all_are_well_formed(State()) }

fn is_well_formed(corner: Corner) -> Bool {
  corner.people.has(corner.host_id)
    and corner.busker_count() <= max_buskers
    and has_no_repeats(corner.people)
    and has_no_repeats(corner.house)
    and corner.sitting_out.all(id => corner.people.has(id))
    and match corner.takeover {
      some(request) => request.asker_id != corner.host_id and corner.people.has(request.asker_id)
      none => true
    }
}

fn has_no_repeats<T: Equal>(items: [T]) -> Bool {
  every later in 0..items.size {
    every earlier in 0..later { items[earlier] != items[later] }
  }
}

fn host_decides(before: State, after: State, user_id: Str) -> Bool {
  after.corners.all_changes(before.corners, (_, old_corner, new_corner) => {
    was = old_corner else return new_corner?.host_id == user_id
    if was.host_id == user_id { return true }
    now = new_corner else return false
    only_acts_as_a_guest(was, now, user_id) or (user_id == the_server and only_hands_over(was, now))
  })
}

fn only_hands_over(was: Corner, now: Corner) -> Bool {
  now == Corner { ..was, host_id: now.host_id, people: now.people, takeover: none }
    and now.people == was.people.filter(id => id != was.host_id) + [was.host_id]
}

fn only_acts_as_a_guest(was: Corner, now: Corner, person_id: Str) -> Bool {
  now == Corner { ..was, people: now.people, takeover: now.takeover, sitting_out: now.sitting_out }
    and now.people.filter(id => id != person_id) == was.people.filter(id => id != person_id)
}

// `host_decides` lets a host make any change, so the next five limit what they can do to others.
fn people_choose_to_come(before: State, after: State, user_id: Str) -> Bool {
  after.corners.all_changes(before.corners, (_, was, changed) => {
    now = changed else return true
    now.people.all(id => id == user_id or (was is some(earlier) and earlier.people.has(id)))
  })
}

// Nobody is sitting out as they arrive. `is_well_formed` has it end when they go.
fn people_choose_to_sit_out(before: State, after: State, user_id: Str) -> Bool {
  after.corners.all_changes(before.corners, (_, old_corner, new_corner) => {
    now = new_corner else return true
    was = old_corner else return now.sitting_out.is_empty()
    now.sitting_out.all(id => was.sitting_out.has(id) or (id == user_id and was.people.has(id)))
      and was.sitting_out.all(
        id => now.sitting_out.has(id) or id == user_id or not now.people.has(id)
      )
  })
}

fn people_go_fairly(before: State, after: State, user_id: Str) -> Bool {
  after.corners.all_changes(before.corners, (_, old_corner, new_corner) => {
    was = old_corner else return true
    now = new_corner else return was.people.all(id => id == user_id)
    nobody_is_removed = was.people.all(id => id == user_id or now.people.has(id))
    nobody_is_removed or now.code != was.code
  })
}

fn keep_their_hosts(before: State, after: State, user_id: Str, time: Moment) -> Bool {
  after.corners.all_changes(before.corners, (_, old_corner, new_corner) => {
    (some(was), some(now)) = (old_corner, new_corner) else return true
    is_handed_on = was.host_id == user_id
      and not now.people.has(user_id)
      and now.host_id == was.people.first_where(id => id != user_id)
    is_taken_over = user_id == the_server
      and was.takeover is some(request)
      and now.host_id == request.asker_id
      and time >= request.asked_at + 168h
    now.host_id == was.host_id or is_handed_on or is_taken_over
  })
}

// A request can't be backdated, or passed to someone else, so the week above is really its own.
fn requests_are_honest(before: State, after: State, user_id: Str, time: Moment) -> Bool {
  after.corners.all_changes(before.corners, (_, old_corner, new_corner) => {
    now = new_corner else return true
    was = old_corner else return now.takeover is none
    match (was.takeover, now.takeover) {
      (none, none) => true
      (none, some(request)) => was.people.has(user_id)
        and request == Takeover { asker_id: user_id, asked_at: time }
      (some(request), some(kept)) => kept == request and now.host_id == was.host_id
      (some(request), none) => was.people.has(user_id) or now.host_id == request.asker_id
    }
  })
}

// Anyone can sign up and try codes as fast as the server answers. At 100,000 a second, against
// 10,000 corners, it takes about 25 years to hit one of this length.
const shortest_safe_code = 12

// A corner may keep a shorter code that an earlier release gave it.
fn new_codes_are_long(before: State, after: State) -> Bool {
  after.corners.all_new_values(
    before.corners,
    corner => corner.code,
    code => code.size >= shortest_safe_code,
  )
}

// A corner that closes takes its house buskers with it.
fn keep_their_players(before: State, after: State, user_id: Str) -> Bool {
  after.corners.all_changes(before.corners, (id, old_corner, new_corner) => {
    (some(was), some(day)) = (old_corner, before.day_in_play(id)) else return true
    day.seats.all(seat => {
      stays = if new_corner is some(now) { now.has(seat.player) } else { seat.player is :house(_) }
      stays or not was.has(seat.player) or seat.player == :person(user_id)
    })
  })
}

// The others then wait only three seconds for that seat, and no turn is played by leaving.
fn leavers_go_on_a_break(before: State, after: State, user_id: Str) -> Bool {
  after.corners.all_changes(before.corners, (id, old_corner, new_corner) => {
    (some(was), some(now)) = (old_corner, new_corner) else return true
    if now.people.has(user_id) or not was.people.has(user_id) { return true }
    day = before.day_in_play(id) else return true
    left = after.days.get((id, before.days_started(id))) else return false
    seat = day.seat_of(user_id) else return left == day
    left.game == day.game and left.seats.get(seat)?.is_on_break == true
  })
}

// A remark is never rewritten, and only someone on its corner can push it out.
fn speaks_for_self(before: State, after: State, user_id: Str) -> Bool {
  after.remarks.all_changes(before.remarks, ((corner_id, _), was, now) => {
    remark = now else return before.corners.get(corner_id)?.people.has(user_id) == true
    was is none
      and remark.author_id == user_id
      and after.corners.get(corner_id) is some(corner)
      and corner.people.has(user_id)
  })
}

fn leave_nothing_behind(before: State, after: State) -> Bool {
  after.corners.all_changes(before.corners, (id, _, now) => {
    now is not none
      or (after.days.count_under(id) == 0
        and after.festivals.count_under(id) == 0
        and after.hands().count_under(id) == 0
        and after.remarks.count_under(id) == 0)
  })
}
