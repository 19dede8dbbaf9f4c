// These tests break each rule in `State.rules` on purpose. The mutations never do, so nothing else
// would notice if a rule were weakened or removed. day_rules.tests has those about days.

fn anns_corner() -> Corner {
  Corner { name: "Market Square", code: "MARKET22", host_id: "ann", people: ["ann", "bo"] }
}

// Returns whether the rules let `user_id` make this edit, starting from a State in which Ann
// hosts a corner that Bo is on.
fn is_allowed(user_id: Str, role: Int = 0, make_edit: fn(edit State)) -> Bool {
  var before = State {}
  before.corners.insert("1", anns_corner())
  var after = copy before, tx = saved_state.fake_tx(user_id, Moment.epoch(), role)
  make_edit(edit after)
  saved_state.run_rules(before, after, edit tx)
  tx.broken_rule is none  // It's an Error, whose text() is the rule's message, or else its name.
}

test "only staff can set someone else's name" {
  expect is_allowed("ann", current => current.names.put("ann", "Ann"))
  expect not is_allowed("bo", current => current.names.put("ann", "Ann"))
  expect is_allowed("bo", Role.staff.rank(), current => current.names.put("ann", "Ann"))
}

fn may_save(user_id: Str, corner: Corner) -> Bool {
  is_allowed(user_id, current => current.corners.put("1", corner))
}

test "a corner has its host on it, has nobody twice, and isn't overfull" {
  expect may_save("ann", Corner { ..anns_corner(), people: ["ann", "b", "c", "d", "e", "f"] })
  expect not may_save("ann", Corner {
    ..anns_corner(),
    people: ["ann", "b", "c", "d", "e", "f", "g"],
  })

  expect not may_save("ann", Corner {
    ..anns_corner(),
    people: ["ann", "b", "c", "d"],
    house: [:pip, :marlo, :zora],
  })

  expect not may_save("ann", Corner { ..anns_corner(), people: ["bo"] })
  expect not may_save("bo", Corner { ..anns_corner(), people: ["ann", "bo", "bo"] })
  expect not may_save("ann", Corner { ..anns_corner(), house: [:pip, :zora, :pip] })
}

test "only its host can change a corner, though anyone can come or go" {
  expect may_save("ann", Corner { ..anns_corner(), length: :all_day })
  expect not may_save("bo", Corner { ..anns_corner(), length: :all_day })
  expect not may_save("bo", Corner { ..anns_corner(), host_id: "bo" })
  expect not is_allowed("bo", current => current.corners.remove("1"))
  expect not is_allowed("bo", current => current.corners.put("2", Corner {
    ..anns_corner(),
    code: "ANOTHER2",
  }))

  expect may_save("bo", Corner { ..anns_corner(), people: ["ann"] })
  expect may_save("cy", Corner { ..anns_corner(), people: ["ann", "bo", "cy"] })
  expect not may_save("cy", Corner { ..anns_corner(), people: ["ann", "cy"] })
}

test "people speak only for themselves, on their own corners" {
  expect is_allowed("bo", current => current.remarks.put(("1", "a"), Remark {
    author_id: "bo",
    text: "Hi",
  }))

  expect not is_allowed("bo", current => current.remarks.put(("1", "a"), Remark {
    author_id: "ann",
    text: "Hi",
  }))

  expect not is_allowed("cy", current => current.remarks.put(("1", "a"), Remark {
    author_id: "cy",
    text: "Hi",
  }))
}

test "a corner that's closed leaves nothing behind" {
  expect is_allowed("ann", current => current.corners.remove("1"))
  expect not is_allowed("ann", current => {
    current.corners.remove("1")
    current.hands.put(("1", 0), Private("ann", Hand { cards: [:music; 3] }))
  })
}
