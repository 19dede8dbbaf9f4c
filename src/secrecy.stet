// A proof that the board gives away nothing about anyone else's cards. Nothing calls it.
import server/backend { User }
import server/private_rows { Private }
import ./board
import ./hand { Hand }
import ./state { State }

// A refusal could give a secret away too, so those are compared as well.
type Answer<T, E> = shown(T) | refused(E)

fn answer<T, E>(ask: fn() -> T fails E) -> Answer<T, E> {
  :shown(ask() catch failure { return :refused(failure) })
}

// Swapping someone else's hand for any other makes no difference to what `user` is sent.
pub fn keeps_hands_secret(
  edit db: State,
  user: User,
  id: Text,
  number: Int,
  hand_key: (Text, Int),
  other_hand: Hand,
) -> ProofOnly<Bool> fails nothing {
  claim result

  stored = db.hands.get(hand_key) else return proof_only(true)
  if stored.owner == user.id { return proof_only(true) }
  before = answer(() => board.show(user, db, id, number))
  db.hands.put(hand_key, Private(stored.owner, other_hand))
  after = answer(() => board.show(user, db, id, number))
  proof_only(identical(before, after))
}
