// These tests break each rule in `State.rules` on purpose. The mutations never do, so nothing else
// would notice if a rule were weakened or removed. day_rules.tests has those about days.

fn anns_corner() -> Corner {
  Corner { name: "Market Square", code: "MARKET22", host_id: "ann", people: ["ann", "bo"] }
}

// Returns the name of the rule that stops `user_id` from making this edit, starting from a State
// whose only corner is `corner`.
fn broken(corner: Corner, user_id: Str, role: Int = 0, make_edit: fn(edit State)) -> Text? {
  var before = State()
  before.corners.insert("1", corner)
  broken_from(before, user_id, role: role, make_edit)
}

fn broken_from(before: State, user_id: Str, role: Int = 0, make_edit: fn(edit State)) -> Text? {
  var after = copy before, tx = saved_state.fake_tx(user_id, Moment.epoch(), role)
  make_edit(edit after)
  saved_state.run_rules(before, after, edit tx)
  tx.broken_rule.map(error => "{error.text()}")
}

fn is_allowed(user_id: Str, role: Int = 0, make_edit: fn(edit State)) -> Bool {
  broken(anns_corner(), user_id, role: role, make_edit) is none
}

fn broken_by_saving(was: Corner, now: Corner, user_id: Str) -> Text? {
  broken(was, user_id, current => current.corners.put("1", now))
}

test "only staff can set someone else's name" {
  expect is_allowed("ann", current => current.names.put("ann", "Ann"))
  expect not is_allowed("bo", current => current.names.put("ann", "Ann"))
  expect is_allowed("bo", Role.staff.rank(), current => current.names.put("ann", "Ann"))
}

fn broken_by(now: Corner, user_id: Str) -> Text? { broken_by_saving(anns_corner(), now, user_id) }

test "a corner has its host, any asker and all who sit out on it, has nobody twice, and isn't overfull" {
  rule = "a corner has its host, any asker and all who sit out on it, has nobody twice, and isn't overfull"
  five = Corner { ..anns_corner(), people: ["ann", "b", "c", "d", "e"] }
  six = Corner { ..five, people: five.people + ["f"] }
  expect broken_by_saving(five, six, "f") is none
  expect broken_by_saving(six, Corner { ..six, people: six.people + ["g"] }, "g") == rule
  expect broken_by_saving(five, Corner { ..five, house: [:pip] }, "ann") is none
  expect broken_by_saving(five, Corner { ..five, house: [:pip, :marlo] }, "ann") == rule

  two = anns_corner()
  expect broken_by_saving(two, Corner { ..two, people: ["bo"] }, "ann") == rule
  expect broken_by_saving(two, Corner { ..two, people: ["ann", "bo", "bo"] }, "bo") == rule
  expect broken_by_saving(two, Corner { ..two, house: [:pip, :zora, :pip] }, "ann") == rule

  resting = Corner { ..two, sitting_out: ["bo"] }
  expect broken_by_saving(resting, Corner { ..resting, people: ["ann"] }, "bo") == rule

  asked = asked_by_cy(1h)
  expect broken_by_saving(asked, Corner { ..asked, people: ["ann", "bo"] }, "cy") == rule
  by_the_host = Takeover { asker_id: "ann", asked_at: Moment.epoch() }
  expect broken_by_saving(two, Corner { ..two, takeover: by_the_host }, "ann") == rule
}

test "only its host can change a corner, though anyone can come, go, sit out or ask to take over" {
  rule =
    "only its host can change a corner, though anyone can come, go, sit out or ask to take over"
  expect broken_by(Corner { ..anns_corner(), length: :all_day }, "ann") is none
  expect broken_by(Corner { ..anns_corner(), length: :all_day }, "bo") == rule
  expect broken_by(Corner { ..anns_corner(), host_id: "bo" }, "bo") == rule
  expect broken(anns_corner(), "bo", current => current.corners.remove("1")) == rule
  another = Corner { ..anns_corner(), code: "ANOTHERCODE2" }
  expect broken(anns_corner(), "bo", current => current.corners.put("2", another)) == rule

  expect broken_by(Corner { ..anns_corner(), people: ["ann"] }, "bo") is none
  expect broken_by(Corner { ..anns_corner(), people: ["ann", "bo", "cy"] }, "cy") is none
  expect broken_by(Corner { ..anns_corner(), people: ["ann", "cy"] }, "cy") == rule
}

test "people speak only for themselves, on their own corners" {
  expect is_allowed("bo", current => current.remarks.put(("1", "a"), Remark {
    author_id: "bo",
    text: "Hi",
  }))

  expect not is_allowed("bo", current => current.remarks.put(("1", "a"), Remark {
    author_id: "ann",
    text: "Hi",
  }))

  expect not is_allowed("cy", current => current.remarks.put(("1", "a"), Remark {
    author_id: "cy",
    text: "Hi",
  }))
}

test "a remark can't be rewritten, or removed by an outsider" {
  var before = State()
  before.corners.insert("1", anns_corner())
  before.remarks.insert(("1", "a"), Remark { author_id: "ann", text: "Hi" })
  rule = "people speak only for themselves, on their own corners"
  expect broken_from(before, "bo", current => current.remarks.remove(("1", "a"))) is none
  expect broken_from(before, "cy", current => current.remarks.remove(("1", "a"))) == rule
  rewritten = Remark { author_id: "bo", text: "Bye" }
  expect broken_from(before, "bo", current => current.remarks.put(("1", "a"), rewritten)) == rule
}

test "a corner that's closed leaves nothing behind" {
  rule = "a corner that's closed leaves nothing behind"
  alone = Corner { ..anns_corner(), people: ["ann"] }
  expect broken(alone, "ann", current => current.corners.remove("1")) is none
  expect broken(alone, "ann", current => {
    current.corners.remove("1")
    if each(true, false) {
      current.put_hand(("1", 0), Private("ann", Hand { cards: [:music; 3] }))
    } else {
      current.remarks.put(("1", "a"), Remark { author_id: "ann", text: "Hi" })
    }
  }) == rule
}

test "only you can put yourself on a corner" {
  rule = "only you can put yourself on a corner"
  expect broken_by(Corner { ..anns_corner(), people: ["ann", "bo", "cy"] }, "ann") == rule
  another = Corner { ..anns_corner(), code: "ANOTHERCODE2" }
  expect broken(anns_corner(), "ann", current => current.corners.put("2", another)) == rule
}

test "only you decide whether you're sitting out" {
  rule = "only you decide whether you're sitting out"
  dealt_in = Corner { ..anns_corner(), people: ["ann", "bo", "cy"] }
  resting = Corner { ..dealt_in, sitting_out: ["bo"] }
  for (was, now) in [(copy dealt_in, copy resting), (copy resting, copy dealt_in)] {
    expect broken_by_saving(was, now, "bo") is none
    for other in ["ann", "cy", "di", ""] { expect broken_by_saving(was, now, other) == rule }
  }

  removed = Corner { ..dealt_in, people: ["ann", "cy"], code: "ANOTHERCODE2" }
  expect broken_by_saving(resting, removed, "ann") is none

  // Nobody starts out sitting out.
  expect broken_by(Corner { ..dealt_in, sitting_out: ["cy"] }, "cy") == rule
  another = Corner { ..removed, people: ["ann"], sitting_out: ["ann"] }
  expect broken(anns_corner(), "ann", current => current.corners.put("2", another)) == rule
}

test "a removal changes the code" {
  rule = "a removal changes the code"
  was = Corner { ..anns_corner(), people: ["ann", "bo", "cy"] }
  without_bo = Corner { ..was, people: ["ann", "cy"] }
  expect broken_by_saving(was, Corner { ..without_bo, code: "ANOTHERCODE2" }, "ann") is none
  expect broken_by_saving(was, without_bo, "ann") == rule
  expect broken(was, "ann", current => current.corners.remove("1")) == rule
}

const week = 168h

// Ann hosts Bo and Cy, and Cy asked to take over `ago`.
fn asked_by_cy(ago: Duration) -> Corner {
  takeover = Takeover { asker_id: "cy", asked_at: Moment.epoch() - ago }
  Corner { ..anns_corner(), people: ["ann", "bo", "cy"], takeover }
}

test "a host is replaced only by leaving, or by a request that has stood for a week" {
  rule = "a host is replaced only by leaving, or by a request that has stood for a week"
  was = Corner { ..anns_corner(), people: ["ann", "bo", "cy"] }
  without_ann = Corner { ..was, people: ["bo", "cy"] }
  expect broken_by_saving(was, Corner { ..without_ann, host_id: "bo" }, "ann") is none
  expect broken_by_saving(was, Corner { ..without_ann, host_id: "cy" }, "ann") == rule
  expect broken_by_saving(was, Corner { ..was, host_id: "bo" }, "ann") == rule

  taken_over = Corner { ..was, host_id: "cy", people: ["bo", "cy", "ann"] }
  expect broken_by_saving(asked_by_cy(week), taken_over, "") is none
  expect broken_by_saving(asked_by_cy(week - 1ms), taken_over, "") == rule
  expect broken_by_saving(was, taken_over, "") == rule
  expect broken_by_saving(asked_by_cy(week), Corner { ..taken_over, host_id: "bo" }, "") == rule

  // The server moves the old host to the end as it hands a corner over, and changes nothing else.
  overdone = each(
    Corner { ..taken_over, people: ["bo", "cy"] },
    Corner { ..taken_over, people: ["ann", "bo", "cy"] },
    Corner { ..taken_over, people: ["cy", "bo", "ann"] },
    Corner { ..taken_over, pace: :brisk },
  )
  expect broken_by_saving(asked_by_cy(week), overdone, "")
    == "only its host can change a corner, though anyone can come, go, sit out or ask to take over"
}

test "a request to take over is its asker's own, waits from then, and ends with its host" {
  rule = "a request to take over is its asker's own, waits from then, and ends with its host"
  (fresh, standing) = (asked_by_cy(0s), asked_by_cy(1h))
  quiet = Corner { ..fresh, takeover: none }
  expect broken_by_saving(quiet, fresh, "cy") is none
  expect broken_by_saving(quiet, fresh, each("ann", "bo", "")) == rule
  expect broken_by_saving(quiet, standing, "cy") == rule
  expect broken_by_saving(standing, fresh, "cy") == rule

  for user_id in ["ann", "bo", "cy"] { expect broken_by_saving(standing, quiet, user_id) is none }
  for user_id in ["di", ""] { expect broken_by_saving(standing, quiet, user_id) == rule }
  handed_on = Corner { ..standing, host_id: "bo", people: ["bo", "cy"] }
  expect broken_by_saving(standing, handed_on, "ann") == rule
}

test "a new code is too long to guess, though a corner may keep an old one" {
  rule = "a new code is too long to guess"
  expect broken_by(Corner { ..anns_corner(), code: "ANOTHERCODE2" }, "ann") is none
  expect broken_by(Corner { ..anns_corner(), code: "ANOTHERCODE" }, "ann") == rule
  another = Corner { ..anns_corner(), code: "ANOTHERCODE", people: ["ann"] }
  expect broken(anns_corner(), "ann", current => current.corners.put("2", another)) == rule
  expect broken_by(Corner { ..anns_corner(), pace: :brisk }, "ann") is none
}
