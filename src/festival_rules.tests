// These tests break each rule about a festival on purpose, since no mutation does.
import server/private_rows { Private }
import ../share/corner { Pace }
import ./day { Day, Player, Seat }
import ./festival { Festival }
import ./game { Rounds, Seats, played }
import ./hand { Hand }
import ./state { Corner }
import ./state_helpers { anns_corner, broken, pier, state_with }

const ann = Player.person("ann")
const bo = Player.person("bo")
const pip = Player.house(:pip)

fn drawn() -> Festival {
  Festival { entrants: [ann, bo, pip], length: :lunch_hour, pace: :easy, first_day: 1 }
}

fn fresh_day(players: [Player], rounds: Rounds = 3, pace: Pace = :easy) -> Day {
  game = played([], seats: Seats(players.size), rounds: rounds)
  Day { seats: players.map(player => Seat { player }), pace, game, turn_began: Moment.epoch() }
}

fn deal(edit db: State, number: Int, day: Day) {
  db.days.put((pier, number), day)
  for at, seat in day.seats {
    db.put_hand((pier, at), Private(seat.player.id(), Hand { cards: [:music; 3] }))
  }
}

// The corner, once so many of its festival's days are over. With none, it has had no festival.
fn after_days(count: Int) -> State {
  var db = state_with(anns_corner())
  if count > 0 { db.festivals.put((pier, 1), drawn()) }
  for day in 0..count {
    deal(edit db, day + 1, Day { ..fresh_day(drawn().order(day)), game: played([:music; 9]) })
  }

  db
}

fn begin(edit db: State, number: Int, festival: Festival) {
  db.festivals.put((pier, number), festival)
  var day = fresh_day(festival.order(0), Rounds(festival.length.rounds), festival.pace)
  for edit seat in day.seats {
    seat.is_on_break = db.corners.get(pier)?.sitting_out.has(seat.player.id()) == true
  }

  deal(edit db, db.days_started(pier) + 1, day)
}

test "only the host starts a festival, for all who are dealt in, and it's kept as long as its corner" {
  rule =
    "only the host starts a festival, for all who are dealt in, and it's kept as long as its corner"
  expect broken(after_days(0), "ann", db => begin(edit db, 1, drawn())) is none
  for festival in [
    Festival { ..drawn(), entrants: [ann, bo] },
    Festival { ..drawn(), entrants: [ann, bo, bo] },
    Festival { ..drawn(), entrants: [ann, ann, pip] },
    Festival { ..drawn(), entrants: [ann, bo, pip, ann] },
    Festival { ..drawn(), length: :all_day },
    Festival { ..drawn(), pace: :brisk },
    Festival { ..drawn(), first_day: 0 },
    Festival { ..drawn(), called_off_after: 1 },
  ] {
    expect broken(after_days(0), "ann", db => begin(edit db, 1, festival)) == rule
  }

  // Its first day begins at once.
  expect broken(after_days(0), each("ann", "bo"), db => db.festivals.put((pier, 1), drawn()))
    == rule

  (after_two, after_three) =
    (Festival { ..drawn(), first_day: 3 }, Festival { ..drawn(), first_day: 4 })
  expect broken(after_days(2), "ann", db => begin(edit db, 2, after_two)) == rule
  expect broken(after_days(3), "ann", db => begin(edit db, 2, after_three)) is none
  expect broken(after_days(3), "ann", db => db.festivals.remove((pier, 1))) == rule
}

test "a festival doesn't enter someone who is sitting out, but keeps an entrant who does so later" {
  var before = after_days(0), between_days = after_days(1)
  bo_sits_out = Corner { ..anns_corner(), sitting_out: ["bo"] }
  before.corners.put(pier, bo_sits_out)
  without_bo = Festival { ..drawn(), entrants: [ann, pip] }
  expect broken(before, "ann", db => begin(edit db, 1, without_bo)) is none
  for festival in [drawn(), Festival { ..drawn(), entrants: [bo, pip] }] {
    expect broken(before, "ann", db => begin(edit db, 1, festival))
      == "only the host starts a festival, for all who are dealt in, and it's kept as long as its corner"
  }

  between_days.corners.put(pier, bo_sits_out)
  var second_day = fresh_day([bo, pip, ann])
  second_day.seats[0].is_on_break = true
  expect broken(between_days, "ann", db => deal(edit db, 2, second_day)) is none
  expect broken(between_days, "ann", db => deal(edit db, 2, fresh_day([pip, ann])))
    == "a festival's day has its length, its pace and the order that was drawn"
}

fn broken_by_saving(before: State, user_id: Str, festival: Festival) -> Text? {
  broken(before, user_id, db => db.festivals.put((pier, 1), festival))
}

test "a festival only changes by its host calling it off, between its days" {
  rule = "a festival only changes by its host calling it off, between its days"
  called_off = Festival { ..drawn(), called_off_after: 1 }
  expect broken_by_saving(after_days(1), "ann", called_off) is none
  expect broken_by_saving(after_days(1), each("bo", ""), called_off) == rule
  expect broken_by_saving(after_days(2), "ann", called_off) == rule
  expect broken_by_saving(after_days(3), "ann", Festival { ..drawn(), called_off_after: 3 }) == rule

  var in_mid_day = after_days(0), ended = after_days(1)
  begin(edit in_mid_day, 1, drawn())
  expect broken_by_saving(in_mid_day, "ann", called_off) == rule
  ended.festivals.put((pier, 1), called_off)
  expect broken_by_saving(ended, "ann", drawn()) == rule

  altered = each(
    Festival { ..drawn(), entrants: [bo, ann, pip] },
    Festival { ..drawn(), length: :all_day },
    Festival { ..drawn(), pace: :brisk },
    Festival { ..drawn(), first_day: 2 },
  )
  expect broken_by_saving(after_days(each(1, 3)), "ann", altered) == rule
  expect broken_by_saving(after_days(1), "ann", Festival { ..altered, called_off_after: 1 }) == rule
}

test "no entrant is removed while their festival is under way" {
  smaller = each(
    Corner { ..anns_corner(), people: ["ann"], code: "ANOTHERCODE2" },
    Corner { ..anns_corner(), house: [] },
  )
  expect broken(after_days(1), "ann", db => db.corners.put(pier, smaller))
    == "no entrant is removed while their festival is under way"
  expect broken(after_days(3), "ann", db => db.corners.put(pier, smaller)) is none
  without_bo = Corner { ..anns_corner(), people: ["ann"] }
  expect broken(after_days(1), "bo", db => db.corners.put(pier, without_bo)) is none
}

test "a festival's day has its length, its pace and the order that was drawn" {
  var before = after_days(1)
  before.corners.put(pier, Corner { ..anns_corner(), length: :all_day, pace: :brisk })
  expect broken(before, "ann", db => deal(edit db, 2, fresh_day([bo, pip, ann]))) is none
  for day in [
    fresh_day([ann, bo, pip]),
    fresh_day([bo, ann, pip]),
    fresh_day([bo, pip]),
    fresh_day([bo, pip, ann], rounds: 12),
    fresh_day([bo, pip, ann], pace: :brisk),
  ] {
    expect broken(before, "ann", db => deal(edit db, 2, day))
      == "a festival's day has its length, its pace and the order that was drawn"
  }
}

test "a festival's day starts with a break for just those who have left or are sitting out" {
  var before = after_days(1), day = fresh_day([bo, pip, ann])
  before.corners.put(
    pier,
    each(
      Corner { ..anns_corner(), people: ["ann"] },
      Corner { ..anns_corner(), sitting_out: ["bo"] },
    ),
  )
  rule = "a day starts with a break for just those who have left or are sitting out"
  expect broken(before, "ann", db => deal(edit db, 2, day)) == rule
  day.seats[0].is_on_break = true
  expect broken(before, "ann", db => deal(edit db, 2, day)) is none
  expect broken(after_days(1), "ann", db => deal(edit db, 2, day)) == rule
}

test "a corner that's closed leaves no festival behind" {
  var before = after_days(3)
  before.corners.put(pier, Corner { ..anns_corner(), people: ["ann"] })
  expect broken(before, "ann", db => {
    db.corners.remove(pier)
    _ = db.days.remove_range(:under(pier))
    db.remove_hands(pier)
  }) == "a corner that's closed leaves nothing behind"
}
