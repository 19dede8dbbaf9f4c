// What the server saves, and the rules that it follows. Rows are held in memory, and each change is
// synced to a log on disk before the reply is sent.
import server/members
import server/private_rows { Private }
import server/saved_state
import server/store
import ../share/corner { CornerName, DayLength, HouseBusker, Pace, RemarkText, max_buskers }
import ./day { Day, DayKey }
import ./day_rules
import ./hand { Hand }
import ./roles { Role }

// A form shows the message that follows each `where`.
pub type UserName = Text
  where not it.is_blank() and it.char_count() <= 100, "Enter a name of up to 100 characters."

// A place where friends meet to play. `people` has their account ids, in the order that they came.
pub data Corner {
  name: CornerName,
  code: Text,  // Whoever has this may join.
  host_id: Text,
  people: List<Text>,
  house: List<HouseBusker> = [],
  length: DayLength = :morning,
  pace: Pace = :easy,
}

pub fn Corner.busker_count(self) -> Int { @people.size + @house.size }
pub fn Corner.is_full(self) -> Bool { @busker_count() >= max_buskers }

pub data CornerIndexes { person: store.Index<Text>, code: store.Index<Text> }

pub CornerIndexes is store.Indexes<Text, Corner> {
  fn add_keys(edit self, _id: Text, corner: Corner) {
    @code.add_unique(corner.code)
    for person_id in corner.people { @person.add(person_id) }
  }
}

pub data DayIndexes { due: store.Due }

pub DayIndexes is store.Indexes<DayKey, Day> {
  fn add_keys(edit self, _key: DayKey, day: Day) { @due.add(day.due()) }
}

pub data Remark { author_id: Text, text: RemarkText }

pub type State {
  // By user id. Show these to others, and not email addresses.
  pub names: store.Table<Text, UserName> = store.Table(),
  pub corners: store.Table<Text, Corner, store.InMemory, CornerIndexes> = store.Table(),  // by id
  pub days: store.Table<DayKey, Day, store.InMemory, DayIndexes> = store.Table(),

  // By the corner's id and the seat. Each day's deal replaces the one before.
  pub hands: store.Table<(Text, Int), Private<Hand>> = store.Table(),
  pub remarks: store.Table<(Text, Text), Remark> = store.Table(),  // by the corner's id and its own
}

pub State is store.Tables

// This is also the number of the corner's latest day.
pub fn State.days_started(self, corner_id: Str) -> Int { @days.count_under(corner_id) }

pub fn State.day_in_play(self, corner_id: Str) -> Day? {
  latest = try @days.get((corner_id, @days_started(corner_id)))
  if latest.game.is_over() { none } else { latest }
}

pub const database = saved_state.Database<State>.new()

// Users sign in with an email address that they've shown is theirs. Their session is in a cookie.
pub const store_options: saved_state.Options = saved_state.Options {
  members: members.Options {
    token_transport: :cookie,
    names: :confirmed_emails,
    // So that an admin who leaves can be removed by another. Any admin can then demote or disable
    // the rest, so say that in your README.
    top_role: Role.admin.rank(),
  },
}

pub State is saved_state.Stored {
  keeps_members = true
  keeps_jobs = true
  staff_role = Role.staff.rank()  // The lowest rank for an export that takes `Staff`.

  // This runs after every change, whichever mutation, job or sign-up made it. If a rule is broken,
  // nothing is saved. `stet prove` shows that no change breaks one that has a `proved require`.
  fn rules(before: State, after: State, edit tx: saved_state.Tx) {
    State { names, corners, days, hands, remarks } = after

    only_own_name = names.all_changes(before.names, (member_id, _, _) => member_id == tx.user_id)
    tx.guard_rule(
      "only staff can set someone else's name",
      only_own_name or tx.role >= Role.staff.rank(),
    )

    is_well_formed = corners.all_changes(before.corners, (_, _, changed) => {
      corner = changed else return true
      corner.people.has(corner.host_id) and corner.busker_count() <= max_buskers
    })

    tx.guard_rule("a corner has its host on it, and isn't overfull", is_well_formed)

    host_decides = corners.all_changes(before.corners, (_, old_corner, new_corner) => {
      was = old_corner else return new_corner?.host_id == tx.user_id
      was.host_id == tx.user_id
        or (new_corner is some(now) and only_comes_or_goes(was, now, tx.user_id))
    })

    kept_corners =
      tx.keeps_rule("only its host can change a corner, though anyone can come or go", host_decides)
    proved require kept_corners

    host_starts = days.all_changes(before.days, (key, was, now) => match (was, now) {
      (none, some(day)) => day_rules.is_started_by_host(before, key, day, tx.user_id)
      (some(_), none) => not corners.has(key.0)
      else => true
    })

    kept_starts =
      tx.keeps_rule("only the host starts a day, and it's kept as long as its corner", host_starts)
    proved require kept_starts

    in_turn = after.all_day_edits(
      before,
      (was, now) => day_rules.is_moved_in_turn(was, now, tx.user_id, tx.now),
    )
    kept_turns =
      tx.keeps_rule("only the current busker moves, or the server once it's due", in_turn)
    proved require kept_turns

    own_hat = after.all_day_edits(
      before,
      (was, now) => day_rules.is_collected_by_its_busker(was, now, tx.user_id),
    )
    kept_hats = tx.keeps_rule("nobody passes your hat for you", own_hat)
    proved require kept_hats

    pays_once = after.all_day_edits(before, day_rules.keeps_payments)
    kept_payments = tx.keeps_rule("nobody pays twice, and nobody loses coins", pays_once)
    proved require kept_payments

    same_terms = after.all_day_edits(before, day_rules.keeps_its_terms)
    kept_terms = tx.keeps_rule(
      "a day keeps its length and its buskers, and is fixed once it's over",
      same_terms,
    )
    proved require kept_terms

    hands_in_turn = hands.all_changes(before.hands, ((corner_id, seat), was, now) => {
      day = before.day_in_play(corner_id) else return true
      not corners.has(corner_id)
        or (seat == day.game.current_seat()
          and now?.owner == was?.owner
          and (day.is_turn_of(tx.user_id) or (tx.user_id == "" and day.is_overdue(tx.now))))
    })

    tx.guard_rule("during a day, a hand changes only on its own turn", hands_in_turn)

    own_words = remarks.all_changes(before.remarks, ((corner_id, _), _, now) => {
      remark = now else return true
      remark.author_id == tx.user_id
        and corners.get(corner_id) is some(corner)
        and corner.people.has(tx.user_id)
    })

    tx.guard_rule("people speak only for themselves, on their own corners", own_words)
  }
}

// Tests each day that a change has edited, as it was and as it is now.
fn State.all_day_edits(self, before: State, rule: fn(Day, Day) -> Bool) -> Bool {
  @days.all_changes(before.days, (_, old_day, new_day) => {
    (some(was), some(now)) = (old_day, new_day) else return true
    rule(was, now)
  })
}

fn only_comes_or_goes(was: Corner, now: Corner, person_id: Str) -> Bool {
  now == Corner { ..was, people: now.people }
    and now.people.filter(id => id != person_id) == was.people.filter(id => id != person_id)
}
