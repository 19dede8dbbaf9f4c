// What the server saves, and the rules that it follows. Rows are held in memory, and each change is
// synced to a log on disk before the reply is sent.
import server/members
import server/private_rows { Private }
import server/saved_state
import server/store
import ../share/corner {
  CornerName, DayLength, HouseBusker, Pace, RemarkText, max_buskers, takeover_days,
}
import ./corner_rules
import ./day { Day, DayKey, Player }
import ./day_rules
import ./festival { Festival }
import ./festival_rules
import ./hand { Hand }
import ./roles { Role }

// A form shows the message that follows each `where`.
pub type UserName = Text
  where not it.is_blank() and it.char_count() <= 100, "Enter a name of up to 100 characters."

// Someone's request to become a corner's host.
pub data Takeover { asker_id: Text, asked_at: Moment }

pub fn Takeover.due(self) -> Moment { @asked_at + 24h * takeover_days }

// A place where friends meet to play. `people` has their account ids, in the order that they came.
// A host who is replaced by a request counts as having come then.
pub data Corner {
  name: CornerName,
  code: Text,  // Whoever has this may join.
  host_id: Text,
  people: List<Text>,
  house: List<HouseBusker> = [],
  length: DayLength = :morning,
  pace: Pace = :easy,
  takeover: Takeover? = none,
  sitting_out: List<Text> = [],  // those of `people` who have asked not to be dealt in
}

pub fn Corner.busker_count(self) -> Int { @people.size + @house.size }
pub fn Corner.is_full(self) -> Bool { @busker_count() >= max_buskers }

// How many buskers a new day or festival would have.
pub fn Corner.line_up_size(self) -> Int {
  @people.count(id => not @sitting_out.has(id)) + @house.size
}

pub fn Corner.has(self, player: Player) -> Bool {
  match player {
    :person(id) => @people.has(id)
    :house(busker) => @house.has(busker)
  }
}

pub fn Corner.deals_in(self, player: Player) -> Bool {
  match player {
    :person(id) => @people.has(id) and not @sitting_out.has(id)
    :house(busker) => @house.has(busker)
  }
}

pub data CornerIndexes { person: store.Index<Text>, code: store.Index<Text>, takeover: store.Due }

pub CornerIndexes is store.Indexes<Text, Corner> {
  fn add_keys(edit self, _id: Text, corner: Corner) {
    claim @code.has(corner.code)

    @code.add_unique(corner.code)
    @takeover.add(corner.takeover?.due())
    for person_id in corner.people { @person.add(person_id) }
  }
}

pub data DayIndexes { due: store.Due }

pub DayIndexes is store.Indexes<DayKey, Day> {
  fn add_keys(edit self, _key: DayKey, day: Day) { @due.add(day.due()) }
}

// The corner's id, and the festival's number there, from 1.
pub type FestivalKey = (Text, Int)

pub data FestivalIndexes { day: store.Index<DayKey> }

pub FestivalIndexes is store.Indexes<FestivalKey, Festival> {
  fn add_keys(edit self, key: FestivalKey, festival: Festival) {
    for number in festival.first_day..=festival.last_day() { @day.add_unique((key.0, number)) }
  }
}

pub data Remark { author_id: Text, text: RemarkText }

pub type State {
  // By user id. Show these to others, and not email addresses.
  pub names: store.Table<Text, UserName> = store.Table(),
  pub corners: store.Table<Text, Corner, store.InMemory, CornerIndexes> = store.Table(),  // by id
  pub days: store.Table<DayKey, Day, store.InMemory, DayIndexes> = store.Table(),
  pub festivals: store.Table<FestivalKey, Festival, store.InMemory, FestivalIndexes> =
    store.Table(),

  // By the corner's id and the seat. Each day's deal replaces the one before.
  hands: store.Table<(Text, Int), Private<Hand>> = store.Table(),
  pub remarks: store.Table<(Text, Text), Remark> = store.Table(),  // by the corner's id and its own
}

pub State is store.Tables

pub fn State.new() -> State { State {} }

// Even a hand that can't be opened can be compared with a guess. So this is the only way to get at
// one, and main.stet says who may use it.
pub fn State.hands(self) -> read store.Table<(Text, Int), Private<Hand>> { @hands }

pub fn State.put_hand(edit self, key: (Text, Int), take hand: Private<Hand>) {
  @hands.put(key, hand)
}

pub fn State.remove_hands(edit self, corner_id: Str) { _ = @hands.remove_range(:under(corner_id)) }

// This is also the number of the corner's latest day.
pub fn State.days_started(self, corner_id: Str) -> Int { @days.count_under(corner_id) }

pub fn State.day_in_play(self, corner_id: Str) -> Day? {
  // The rules use this too, so they wouldn't notice a slip in it.
  claim match @days.row((corner_id, @days.count_in(:under(corner_id)))) {
    some(day) if day.game.turns.size < day.game.rounds * day.seats.size =>
      identical(result, some(day))
    else => result is none
  }

  latest = try @days.get((corner_id, @days_started(corner_id)))
  if latest.game.is_over() { none } else { latest }
}

pub fn State.is_playing(self, corner_id: Str, player: Player) -> Bool {
  @day_in_play(corner_id) is some(day) and day.seats.any(seat => seat.player == player)
}

// This is also the number of the corner's latest festival.
pub fn State.festivals_started(self, corner_id: Str) -> Int { @festivals.count_under(corner_id) }

// A festival is under way between its days too.
pub fn State.festival_under_way(self, corner_id: Str) -> Festival? {
  // The rules use this too, so they wouldn't notice a slip in it.
  claim match @festivals.row((corner_id, @festivals.count_in(:under(corner_id)))) {
    some(it)
      if it.called_off_after is none
        and @days.row((corner_id, it.first_day + it.entrants.size - 1))?.game.is_over() != true =>
          identical(result, some(it))
    else => result is none
  }

  latest = try @festivals.get((corner_id, @festivals_started(corner_id)))
  if @has_ended(corner_id, latest) { none } else { latest }
}

pub fn State.has_ended(self, corner_id: Str, festival: Festival) -> Bool {
  festival.called_off_after is not none
    or @days.get((corner_id, festival.last_day()))?.game.is_over() == true
}

pub fn State.is_entered(self, corner_id: Str, player: Player) -> Bool {
  @festival_under_way(corner_id)?.entrants.has(player) == true
}

pub const database = saved_state.Database<State>.new()

// Users sign in with an email address that they've shown is theirs. Their session is in a cookie.
pub const store_options: saved_state.Options = saved_state.Options {
  members: members.Options {
    token_transport: :cookie,
    names: :confirmed_emails,
    // So that an admin who leaves can be removed by another.
    top_role: Role.admin.rank(),
  },
}

pub State is saved_state.Stored {
  keeps_members = true
  keeps_jobs = true
  staff_role = Role.staff.rank()  // The lowest rank for an export that takes `Staff`.

  // This runs after every change, whichever mutation, job or sign-up made it. If a rule is broken,
  // nothing is saved. `stet prove` shows that no change breaks one that has a `proved require`,
  // here or in an `enforce`.
  fn rules(before: State, after: State, edit tx: saved_state.Tx) {
    // A new table won't compile until it's listed here.
    State { names, corners: _, days: _, festivals: _, hands: _, remarks: _ } = after

    only_own_name = names.all_changes(before.names, (member_id, _, _) => member_id == tx.user_id)
    tx.guard_rule(
      "only staff can set someone else's name",
      only_own_name or tx.role >= Role.staff.rank(),
    )

    // `invariants` guards this, and here it's proved that no change runs into that guard.
    if not tx.skips_proof {
      proved require if corner_rules.all_are_well_formed(before) {
        corner_rules.all_are_well_formed(after)
      }
    }

    corner_rules.enforce(before, after, edit tx)
    day_rules.enforce(before, after, edit tx)
    festival_rules.enforce(before, after, edit tx)
  }

  // This runs after every change too, and on all the rows when a new build first starts.
  fn invariants(before: State, after: State, edit checks: saved_state.Checks) {
    checks.guard_rule(
      "a corner has its host, any asker and all who sit out on it, has nobody twice, and isn't overfull",
      corner_rules.are_well_formed(before, after),
    )
    proved require if corner_rules.all_are_well_formed(before) and checks.have_passed() {
      corner_rules.all_are_well_formed(after)
    }
  }
}
