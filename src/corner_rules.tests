// These tests break each rule about a corner on purpose, since no mutation does.
import server/private_rows { Private }
import ./hand { Hand }
import ./state { Remark }
import ./state_helpers { broken, pier, pier_with, state_with }

fn ann_and_bo() -> Corner { pier_with(["ann", "bo"]) }

fn broken_by_saving(was: Corner, now: Corner, user_id: Str) -> Text? {
  broken(state_with(was), user_id, current => current.corners.put(pier, now))
}

fn broken_by(now: Corner, user_id: Str) -> Text? { broken_by_saving(ann_and_bo(), now, user_id) }

test "a corner has its host, any asker and all who sit out on it, has nobody twice, and isn't overfull" {
  rule = "a corner has its host, any asker and all who sit out on it, has nobody twice, and isn't overfull"
  five = Corner { ..ann_and_bo(), people: ["ann", "b", "c", "d", "e"] }
  six = Corner { ..five, people: five.people + ["f"] }
  expect broken_by_saving(five, six, "f") is none
  expect broken_by_saving(six, Corner { ..six, people: six.people + ["g"] }, "g") == rule
  expect broken_by_saving(five, Corner { ..five, house: [:pip] }, "ann") is none
  expect broken_by_saving(five, Corner { ..five, house: [:pip, :marlo] }, "ann") == rule

  two = ann_and_bo()
  expect broken_by_saving(two, Corner { ..two, people: ["bo"] }, "ann") == rule
  expect broken_by_saving(two, Corner { ..two, people: ["ann", "bo", "bo"] }, "bo") == rule
  expect broken_by_saving(two, Corner { ..two, house: [:pip, :zora, :pip] }, "ann") == rule

  bo_sits_out = Corner { ..two, sitting_out: ["bo"] }
  expect broken_by_saving(bo_sits_out, Corner { ..bo_sits_out, people: ["ann"] }, "bo") == rule

  asked = asked_by_cy(1h)
  expect broken_by_saving(asked, Corner { ..asked, people: ["ann", "bo"] }, "cy") == rule
  by_the_host = Takeover { asker_id: "ann", asked_at: Moment.epoch() }
  expect broken_by_saving(two, Corner { ..two, takeover: by_the_host }, "ann") == rule
}

test "only its host can change a corner, though anyone can come, go, sit out or ask to take over" {
  rule =
    "only its host can change a corner, though anyone can come, go, sit out or ask to take over"
  expect broken_by(Corner { ..ann_and_bo(), length: :all_day }, "ann") is none
  expect broken_by(Corner { ..ann_and_bo(), length: :all_day }, "bo") == rule
  expect broken_by(Corner { ..ann_and_bo(), host_id: "bo" }, "bo") == rule
  expect broken(state_with(ann_and_bo()), "bo", current => current.corners.remove(pier)) == rule
  another = Corner { ..ann_and_bo(), code: "ANOTHERCODE2" }
  expect broken(state_with(ann_and_bo()), "bo", current => current.corners.put("quay", another))
    == rule

  expect broken_by(Corner { ..ann_and_bo(), people: ["ann"] }, "bo") is none
  expect broken_by(Corner { ..ann_and_bo(), people: ["ann", "bo", "cy"] }, "cy") is none
  expect broken_by(Corner { ..ann_and_bo(), people: ["ann", "cy"] }, "cy") == rule
}

fn broken_by_saying(user_id: Str, author_id: Text) -> Text? {
  remark = Remark { author_id, text: "Hi" }
  broken(state_with(ann_and_bo()), user_id, current => current.remarks.put((pier, "a"), remark))
}

test "people speak only for themselves, on their own corners" {
  rule = "people speak only for themselves, on their own corners"
  expect broken_by_saying("bo", author_id: "bo") is none
  expect broken_by_saying("bo", author_id: "ann") == rule
  expect broken_by_saying("cy", author_id: "cy") == rule
}

test "a remark can't be rewritten, or removed by an outsider" {
  var before = state_with(ann_and_bo())
  before.remarks.insert((pier, "a"), Remark { author_id: "ann", text: "Hi" })
  rule = "people speak only for themselves, on their own corners"
  expect broken(before, "bo", current => current.remarks.remove((pier, "a"))) is none
  expect broken(before, "cy", current => current.remarks.remove((pier, "a"))) == rule
  rewritten = Remark { author_id: "bo", text: "Bye" }
  expect broken(before, "bo", current => current.remarks.put((pier, "a"), rewritten)) == rule
}

test "a corner that's closed leaves nothing behind" {
  rule = "a corner that's closed leaves nothing behind"
  alone = Corner { ..ann_and_bo(), people: ["ann"] }
  expect broken(state_with(alone), "ann", current => current.corners.remove(pier)) is none
  expect broken(state_with(alone), "ann", current => {
    current.corners.remove(pier)
    if each(true, false) {
      current.put_hand((pier, 0), Private("ann", Hand { cards: [:music; 3] }))
    } else {
      current.remarks.put((pier, "a"), Remark { author_id: "ann", text: "Hi" })
    }
  }) == rule
}

test "only you can put yourself on a corner" {
  rule = "only you can put yourself on a corner"
  expect broken_by(Corner { ..ann_and_bo(), people: ["ann", "bo", "cy"] }, "ann") == rule
  another = Corner { ..ann_and_bo(), code: "ANOTHERCODE2" }
  expect broken(state_with(ann_and_bo()), "ann", current => current.corners.put("quay", another))
    == rule
}

test "only you decide whether you're sitting out" {
  rule = "only you decide whether you're sitting out"
  dealt_in = Corner { ..ann_and_bo(), people: ["ann", "bo", "cy"] }
  bo_sits_out = Corner { ..dealt_in, sitting_out: ["bo"] }
  for (was, now) in [(copy dealt_in, copy bo_sits_out), (copy bo_sits_out, copy dealt_in)] {
    expect broken_by_saving(was, now, "bo") is none
    for other in ["ann", "cy", "di", ""] { expect broken_by_saving(was, now, other) == rule }
  }

  removed = Corner { ..dealt_in, people: ["ann", "cy"], code: "ANOTHERCODE2" }
  expect broken_by_saving(bo_sits_out, removed, "ann") is none

  // Nobody starts out sitting out.
  expect broken_by(Corner { ..dealt_in, sitting_out: ["cy"] }, "cy") == rule
  another = Corner { ..removed, people: ["ann"], sitting_out: ["ann"] }
  expect broken(state_with(ann_and_bo()), "ann", current => current.corners.put("quay", another))
    == rule
}

test "a removal changes the code" {
  rule = "a removal changes the code"
  was = Corner { ..ann_and_bo(), people: ["ann", "bo", "cy"] }
  without_bo = Corner { ..was, people: ["ann", "cy"] }
  expect broken_by_saving(was, Corner { ..without_bo, code: "ANOTHERCODE2" }, "ann") is none
  expect broken_by_saving(was, without_bo, "ann") == rule
  expect broken(state_with(was), "ann", current => current.corners.remove(pier)) == rule
}

const week = 168h

// Ann hosts Bo and Cy, and Cy asked to take over `ago`.
fn asked_by_cy(ago: Duration) -> Corner {
  takeover = Takeover { asker_id: "cy", asked_at: Moment.epoch() - ago }
  Corner { ..ann_and_bo(), people: ["ann", "bo", "cy"], takeover }
}

test "a host is replaced only by leaving, or by a request that has stood for a week" {
  rule = "a host is replaced only by leaving, or by a request that has stood for a week"
  was = Corner { ..ann_and_bo(), people: ["ann", "bo", "cy"] }
  without_ann = Corner { ..was, people: ["bo", "cy"] }
  expect broken_by_saving(was, Corner { ..without_ann, host_id: "bo" }, "ann") is none
  expect broken_by_saving(was, Corner { ..without_ann, host_id: "cy" }, "ann") == rule
  expect broken_by_saving(was, Corner { ..was, host_id: "bo" }, "ann") == rule

  taken_over = Corner { ..was, host_id: "cy", people: ["bo", "cy", "ann"] }
  expect broken_by_saving(asked_by_cy(week), taken_over, "") is none
  expect broken_by_saving(asked_by_cy(week - 1ms), taken_over, "") == rule
  expect broken_by_saving(was, taken_over, "") == rule
  expect broken_by_saving(asked_by_cy(week), Corner { ..taken_over, host_id: "bo" }, "") == rule

  // The server moves the old host to the end as it hands a corner over, and changes nothing else.
  overdone = each(
    Corner { ..taken_over, people: ["bo", "cy"] },
    Corner { ..taken_over, people: ["ann", "bo", "cy"] },
    Corner { ..taken_over, people: ["cy", "bo", "ann"] },
    Corner { ..taken_over, pace: :brisk },
  )
  expect broken_by_saving(asked_by_cy(week), overdone, "")
    == "only its host can change a corner, though anyone can come, go, sit out or ask to take over"
}

test "a request to take over is its asker's own, waits from then, and ends with its host" {
  rule = "a request to take over is its asker's own, waits from then, and ends with its host"
  (fresh, standing) = (asked_by_cy(0s), asked_by_cy(1h))
  quiet = Corner { ..fresh, takeover: none }
  expect broken_by_saving(quiet, fresh, "cy") is none
  expect broken_by_saving(quiet, fresh, each("ann", "bo", "")) == rule
  expect broken_by_saving(quiet, standing, "cy") == rule
  expect broken_by_saving(standing, fresh, "cy") == rule

  for user_id in ["ann", "bo", "cy"] { expect broken_by_saving(standing, quiet, user_id) is none }
  for user_id in ["di", ""] { expect broken_by_saving(standing, quiet, user_id) == rule }
  handed_on = Corner { ..standing, host_id: "bo", people: ["bo", "cy"] }
  expect broken_by_saving(standing, handed_on, "ann") == rule
}

test "a new code is too long to guess, though a corner may keep an old one" {
  rule = "a new code is too long to guess"
  expect broken_by(Corner { ..ann_and_bo(), code: "ANOTHERCODE2" }, "ann") is none
  expect broken_by(Corner { ..ann_and_bo(), code: "ANOTHERCODE" }, "ann") == rule
  another = Corner { ..ann_and_bo(), code: "ANOTHERCODE", people: ["ann"] }
  expect broken(state_with(ann_and_bo()), "ann", current => current.corners.put("quay", another))
    == rule
  with_short_code = Corner { ..ann_and_bo(), code: "MARKET22" }
  expect broken_by_saving(with_short_code, Corner { ..with_short_code, pace: :brisk }, "ann")
    is none
}
