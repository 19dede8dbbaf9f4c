// Opening a corner, joining one and leaving it.
import calls
import server/backend { Tx, User }
import ../share/corner { CornerName, code_length }
import ../share/writing { SelfContained, self_contained }
import ./access
import ./corner_rules
import ./day { Day, DayKey, Player }
import ./luck
import ./shown_name
import ./state { Corner, State }
import ./takeover { Request }

const max_corners_each = 20

pub type Activity = between_days | others_turn | your_turn

pub data ListedCorner {
  key id: Text,
  name: SelfContained,
  buskers: List<SelfContained>,
  days_started: Int,
  activity: Activity,
  is_sitting_out: Bool,
  is_entrant: Bool,  // whether you're in the festival that's under way
  is_playing: Bool,  // whether you have a seat in the day that's in play
  takeover: Request?,
}

export query mine(user: User, db: State) -> List<ListedCorner> {
  access.own_corners(db, user).map(((id, corner)) => ListedCorner {
    id,
    name: self_contained(corner.name),
    buskers: corner.people.map(person_id => shown_name.of_person(db, person_id))
      + corner.house.map(busker => busker.shown_name()),
    days_started: db.days_started(id),
    activity: match db.day_in_play(id) {
      some(day) => if day.is_turn_of(user.id) { :your_turn } else { :others_turn }
      none => :between_days
    },
    is_sitting_out: corner.sitting_out.has(user.id),
    is_entrant: db.is_entered(id, :person(user.id)),
    is_playing: db.is_playing(id, :person(user.id)),
    takeover: takeover.request_on(db, corner),
  })
}

// Returns the new corner's id.
export mutation open(user: User, edit db: State, edit tx: Tx, name: CornerName) -> Text {
  check_has_room_for_a_corner(db, user)
  id = tx.new_id()
  db.corners.insert(id, Corner {
    name,
    code: unused_code(db, edit tx),
    host_id: user.id,
    people: [user.id],
  })

  id
}

// What someone sees of a corner before they join. `joined_id` is its id, if they already have.
pub data Invitation {
  name: SelfContained,
  host: SelfContained,
  buskers: Int,
  is_full: Bool,
  joined_id: Text?,
}

export query invitation(user: User, db: State, code: Text) -> Invitation {
  (id, corner) = access.invited_corner(db, code)
  Invitation {
    name: self_contained(corner.name),
    host: shown_name.of_person(db, corner.host_id),
    buskers: corner.busker_count(),
    is_full: corner.is_full(),
    joined_id: if corner.people.has(user.id) { id } else { none },
  }
}

// Returns the corner's id.
export mutation join(user: User, edit db: State, code: Text) -> Text {
  (id, corner) = access.invited_corner(db, code)
  if corner.people.has(user.id) { return id }
  if corner.is_full() { fail calls.invalid("That corner is full.") }
  check_has_room_for_a_corner(db, user)
  db.corners.put(id, Corner { ..corner, people: corner.people + [user.id] })
  id
}

// `is_last` is whether the person was told that they're the last, and that the corner would go too.
export mutation leave(user: User, edit db: State, id: Text, is_last: Bool = false) {
  // Nothing else that the others do can keep someone on a corner.
  claim if corner_rules.all_are_well_formed(old db) {
    succeeds
      == ((old db).corners.row(id) is some(was)
        and was.people.has(user.id)
        and is_last == was.people.all(person_id => person_id == user.id))
  }

  claim if succeeds { db.corners.row(id)?.people.has(user.id) != true }

  // Nothing is deleted without that warning, and nothing is left to others after it.
  claim if succeeds { (db.corners.row(id) is none) == is_last }
  claim if not is_last {
    identical(db.hands(), old db.hands())
      and identical(db.remarks, old db.remarks)
      and every key: DayKey { db.days.row(key)?.game == (old db).days.row(key)?.game }
  }

  var corner = access.corner(db, user, id)
  take_off(edit corner, user.id)
  if corner.host_id == user.id {
    corner.host_id = corner.people.first() else {
      if is_last { return close(edit db, id) }
      fail calls.invalid("Everyone else has left, so leaving would now delete the corner.")
    }
  }

  if is_last {
    fail calls.invalid("Someone has just joined, so the corner would stay with them.")
  }

  db.corners.put(id, corner)
  leave_seat_to_stand_in(edit db, id, user.id)
}

// The seat and its hand stay theirs, in case they come back before the day is over.
fn leave_seat_to_stand_in(edit db: State, id: Str, person_id: Str) {
  spec key = (id, old db.days_started(id))
  claim db.days.differs_only_at(old db.days, key)
  claim match (old db).day_in_play(id) {
    some(was) if was.seat_of(person_id) is some(own) => db.days.row(key) is some(now)
      and identical(now, Day { ..was, seats: now.seats })
      and now.seats.size == was.seats.size
      and every at, seat in was.seats {
        now.seats[at].player == seat.player
          and now.seats[at].is_on_break == (seat.is_on_break or at == own)
      }
    else => identical(db.days, old db.days)
  }

  var day = db.day_in_play(id) else return
  seat = day.seat_of(person_id) else return
  day.seats[seat].is_on_break = true
  db.days.put((id, db.days_started(id)), day)
}

// The code changes too, so that they can't come straight back.
export mutation remove_person(user: User, edit db: State, edit tx: Tx, id: Text, person_id: Text) {
  var corner = access.hosted_corner(db, user, id)
  if person_id == user.id { fail calls.invalid("To go yourself, leave the corner.") }
  if not corner.people.has(person_id) { fail calls.invalid("They've already left.") }
  check_is_free_to_remove(db, id, :person(person_id))
  take_off(edit corner, person_id)
  corner.code = unused_code(db, edit tx)
  db.corners.put(id, corner)
}

// A request to take over ends when its asker goes, or the host does.
fn take_off(edit corner: Corner, person_id: Str) {
  corner.people.retain(other => other != person_id)
  corner.sitting_out.retain(other => other != person_id)
  if corner.host_id == person_id or corner.takeover?.asker_id == person_id {
    corner.takeover = none
  }
}

// This shuts out whoever has the old code and isn't on the corner.
export mutation replace_code(user: User, edit db: State, edit tx: Tx, id: Text) {
  // Nothing stops the host, not even a day in play, and everyone stays.
  claim succeeds
    == ((old db).corners.row(id) is some(was)
      and was.people.has(user.id)
      and was.host_id == user.id)
  claim if succeeds {
    (old db).corners.row(id) is some(was)
      and db.corners.row(id) is some(now)
      and now.code != was.code
      and identical(now, Corner { ..was, code: now.code })
  }

  corner = access.hosted_corner(db, user, id)
  db.corners.put(id, Corner { ..corner, code: unused_code(db, edit tx) })
}

pub fn check_is_free_to_remove(db: State, id: Str, player: Player) {
  if db.is_entered(id, player) {
    fail calls.invalid("They're in the festival. You can remove them once it has ended.")
  }

  if db.is_playing(id, player) {
    fail calls.invalid("They're in today's game. You can remove them once it's over.")
  }
}

fn close(edit db: State, id: Str) {
  db.corners.remove(id)
  _ = db.days.remove_range(:under(id))
  _ = db.festivals.remove_range(:under(id))
  db.remove_hands(id)
  _ = db.remarks.remove_range(:under(id))
}

fn unused_code(db: State, edit tx: Tx) -> Text {
  claim every id: Text { db.corners.row(id)?.code != result }
  claim result.size == code_length

  loop {
    code = luck.invitation_code(edit tx)
    if db.corners.find(it => it.code, code) is none { return code }
  }
}

fn check_has_room_for_a_corner(db: State, user: User) {
  if access.own_corners(db, user).size >= max_corners_each {
    fail calls.invalid("You're already on {max_corners_each} corners. Leave one first.")
  }
}
