// The talk on a corner, where buskers plead, bluff and make deals that nothing holds them to.
import server/backend { Tx, User }
import ../share/corner { RemarkText }
import ../share/writing { SelfContained, self_contained }
import ./access
import ./shown_name
import ./state { Remark, State }

const remarks_kept = 50

pub data Said { key id: Text, name: SelfContained, text: SelfContained, is_yours: Bool }

// The oldest comes first.
export query list(user: User, db: State, id: Text) -> List<Said> {
  access.remarks(db, user, id).map(((remark_id, remark)) => Said {
    id: remark_id,
    name: shown_name.of_person(db, remark.author_id),
    text: self_contained(remark.text),
    is_yours: remark.author_id == user.id,
  })
}

export mutation say(user: User, edit db: State, edit tx: Tx, id: Text, text: RemarkText) {
  earlier = access.remarks(db, user, id)
  db.remarks.insert((id, tx.new_id()), Remark { author_id: user.id, text })
  if earlier.size >= remarks_kept { db.remarks.remove((id, earlier[0].0)) }
}
