// How a saved corner and its talk may change. `State.rules` holds every change to these.
import ../share/corner { max_buskers }
import ./day_rules { the_server }
import ./state { Corner, State, Takeover }

pub fn are_well_formed(before: State, after: State) -> Bool {
  after.corners.all_changes(before.corners, (_, _, changed) => {
    corner = changed else return true
    is_well_formed(corner)
  })
}

pub spec fn all_are_well_formed(db: State) -> Bool {
  every id: Text {
    if db.corners.row(id) is some(corner) { is_well_formed(corner) }
  }
}

pub proof fn a_new_server_is_well_formed() { claim all_are_well_formed(State()) }

fn is_well_formed(corner: Corner) -> Bool {
  corner.people.has(corner.host_id)
    and corner.busker_count() <= max_buskers
    and has_no_repeats(corner.people)
    and has_no_repeats(corner.house)
    and corner.sitting_out.all(id => corner.people.has(id))
    and match corner.takeover {
      some(request) => request.asker_id != corner.host_id and corner.people.has(request.asker_id)
      none => true
    }
}

fn has_no_repeats<T: Equal>(items: [T]) -> Bool {
  every later in 0..items.size {
    every earlier in 0..later { items[earlier] != items[later] }
  }
}

pub fn host_decides(before: State, after: State, user_id: Str) -> Bool {
  after.corners.all_changes(before.corners, (_, old_corner, new_corner) => {
    was = old_corner else return new_corner?.host_id == user_id
    if was.host_id == user_id { return true }
    now = new_corner else return false
    only_acts_as_a_guest(was, now, user_id) or (user_id == the_server and only_hands_over(was, now))
  })
}

fn only_hands_over(was: Corner, now: Corner) -> Bool {
  now == Corner { ..was, host_id: now.host_id, people: now.people, takeover: none }
    and now.people == was.people.filter(id => id != was.host_id) + [was.host_id]
}

fn only_acts_as_a_guest(was: Corner, now: Corner, person_id: Str) -> Bool {
  now == Corner { ..was, people: now.people, takeover: now.takeover, sitting_out: now.sitting_out }
    and now.people.filter(id => id != person_id) == was.people.filter(id => id != person_id)
}

// `host_decides` lets a host make any change, so the next five limit what they can do to others.
pub fn people_choose_to_come(before: State, after: State, user_id: Str) -> Bool {
  after.corners.all_changes(before.corners, (_, was, changed) => {
    now = changed else return true
    now.people.all(id => id == user_id or (was is some(earlier) and earlier.people.has(id)))
  })
}

// Nobody is sitting out as they arrive. `is_well_formed` has it end when they go.
pub fn people_choose_to_sit_out(before: State, after: State, user_id: Str) -> Bool {
  after.corners.all_changes(before.corners, (_, old_corner, new_corner) => {
    now = new_corner else return true
    was = old_corner else return now.sitting_out.is_empty()
    now.sitting_out.all(id => was.sitting_out.has(id) or (id == user_id and was.people.has(id)))
      and was.sitting_out.all(
        id => now.sitting_out.has(id) or id == user_id or not now.people.has(id)
      )
  })
}

pub fn people_go_fairly(before: State, after: State, user_id: Str) -> Bool {
  after.corners.all_changes(before.corners, (_, old_corner, new_corner) => {
    was = old_corner else return true
    now = new_corner else return was.people.all(id => id == user_id)
    nobody_is_removed = was.people.all(id => id == user_id or now.people.has(id))
    nobody_is_removed or now.code != was.code
  })
}

pub fn keep_their_hosts(before: State, after: State, user_id: Str, time: Moment) -> Bool {
  after.corners.all_changes(before.corners, (_, old_corner, new_corner) => {
    (some(was), some(now)) = (old_corner, new_corner) else return true
    is_handed_on = was.host_id == user_id
      and not now.people.has(user_id)
      and now.host_id == was.people.first_where(id => id != user_id)
    is_taken_over = user_id == the_server
      and was.takeover is some(request)
      and now.host_id == request.asker_id
      and time >= request.asked_at + 168h
    now.host_id == was.host_id or is_handed_on or is_taken_over
  })
}

// A request can't be backdated, or passed to someone else, so the week above is really its own.
pub fn requests_are_honest(before: State, after: State, user_id: Str, time: Moment) -> Bool {
  after.corners.all_changes(before.corners, (_, old_corner, new_corner) => {
    now = new_corner else return true
    was = old_corner else return now.takeover is none
    match (was.takeover, now.takeover) {
      (none, none) => true
      (none, some(request)) => was.people.has(user_id)
        and request == Takeover { asker_id: user_id, asked_at: time }
      (some(request), some(kept)) => kept == request and now.host_id == was.host_id
      (some(request), none) => was.people.has(user_id) or now.host_id == request.asker_id
    }
  })
}

// Anyone can sign up and try codes as fast as the server answers. At 100,000 a second, against
// 10,000 corners, it takes about 25 years to hit one of this length.
const shortest_safe_code = 12

// A corner may keep a shorter code that an earlier release gave it.
pub fn new_codes_are_long(before: State, after: State) -> Bool {
  after.corners.all_new_values(
    before.corners,
    corner => corner.code,
    code => code.size >= shortest_safe_code,
  )
}

// A corner that closes takes its house buskers with it.
pub fn keep_their_players(before: State, after: State, user_id: Str) -> Bool {
  after.corners.all_changes(before.corners, (id, old_corner, new_corner) => {
    (some(was), some(day)) = (old_corner, before.day_in_play(id)) else return true
    day.seats.all(seat => {
      stays = if new_corner is some(now) { now.has(seat.player) } else { seat.player is :house(_) }
      stays or not was.has(seat.player) or seat.player == :person(user_id)
    })
  })
}

// The others then wait only three seconds for that seat, and no turn is played by leaving.
pub fn leavers_go_on_a_break(before: State, after: State, user_id: Str) -> Bool {
  after.corners.all_changes(before.corners, (id, old_corner, new_corner) => {
    (some(was), some(now)) = (old_corner, new_corner) else return true
    if now.people.has(user_id) or not was.people.has(user_id) { return true }
    day = before.day_in_play(id) else return true
    left = after.days.get((id, before.days_started(id))) else return false
    seat = day.seat_of(user_id) else return left == day
    left.game == day.game and left.seats.get(seat)?.is_on_break == true
  })
}

// A remark is never rewritten, and only someone on its corner can push it out.
pub fn speaks_for_self(before: State, after: State, user_id: Str) -> Bool {
  after.remarks.all_changes(before.remarks, ((corner_id, _), was, now) => {
    remark = now else return before.corners.get(corner_id)?.people.has(user_id) == true
    was is none
      and remark.author_id == user_id
      and after.corners.get(corner_id) is some(corner)
      and corner.people.has(user_id)
  })
}

pub fn leave_nothing_behind(before: State, after: State) -> Bool {
  after.corners.all_changes(before.corners, (id, _, now) => {
    now is not none
      or (after.days.count_under(id) == 0
        and after.festivals.count_under(id) == 0
        and after.hands().count_under(id) == 0
        and after.remarks.count_under(id) == 0)
  })
}
