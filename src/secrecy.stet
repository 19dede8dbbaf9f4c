// Proofs that no reply gives away someone else's cards, or shows a corner to an outsider. Nothing
// calls them. A request that main.stet lets near a hand needs one of its own.
import server/backend { Tx, User }
import server/private_rows { Private }
import ../share/turn { Move }
import ./account
import ./board
import ./corners
import ./days
import ./hand { Hand }
import ./history
import ./lobby
import ./patter
import ./state { State }

// A refusal could give a secret away too, so those are compared as well.
type Answer<T, E> = shown(T) | refused(E)

fn answer<T, E>(ask: fn() -> T fails E) -> Answer<T, E> {
  :shown(ask() catch failure { return :refused(failure) })
}

pub data Swap { key: (Text, Int), hand: Hand }

// Whether `ask` gets the same answer once someone else's hand has been swapped for any other.
fn is_blind<T: Owned, E: Owned>(
  edit db: State,
  user: User,
  swap: Swap,
  ask: fn(State) -> T fails E,
) -> ProofOnly<Bool> {
  stored = db.hands().get(swap.key) else return proof_only(true)
  if stored.owner == user.id { return proof_only(true) }
  before = answer(() => ask(db))
  db.put_hand(swap.key, Private(stored.owner, swap.hand))
  after = answer(() => ask(db))
  proof_only(identical(before, after))
}

pub fn board_hides_hands(
  edit db: State,
  user: User,
  swap: Swap,
  id: Text,
  number: Int,
) -> ProofOnly<Bool> fails nothing {
  claim result

  is_blind(edit db, user, swap, world => board.show(user, world, id, number))
}

pub fn lobby_hides_hands(edit db: State, user: User, swap: Swap, id: Text) -> ProofOnly<Bool>
    fails nothing {
  claim result

  is_blind(edit db, user, swap, world => lobby.show(user, world, id))
}

pub fn history_hides_hands(edit db: State, user: User, swap: Swap, id: Text) -> ProofOnly<Bool>
    fails nothing {
  claim result

  is_blind(edit db, user, swap, world => history.show(user, world, id))
}

pub fn patter_hides_hands(edit db: State, user: User, swap: Swap, id: Text) -> ProofOnly<Bool>
    fails nothing {
  claim result

  is_blind(edit db, user, swap, world => patter.list(user, world, id))
}

pub fn home_hides_hands(edit db: State, user: User, swap: Swap) -> ProofOnly<Bool> fails nothing {
  claim result

  is_blind(edit db, user, swap, world => (corners.mine(user, world), account.my_name(user, world)))
}

pub fn invitation_hides_hands(edit db: State, user: User, swap: Swap, code: Text) -> ProofOnly<Bool>
    fails nothing {
  claim result

  is_blind(edit db, user, swap, world => corners.invitation(user, world, code))
}

// Whether a move is refused, and why, doesn't depend on anyone else's hand.
pub fn move_hides_hands(
  edit db: State,
  tx: Tx,
  user: User,
  swap: Swap,
  id: Text,
  number: Int,
  turn: Int,
  move: Move,
) -> ProofOnly<Bool> fails nothing {
  claim result

  is_blind(edit db, user, swap, world => {
    var own_db = copy world, own_tx = copy tx

    // allow(lost-edit): only the reply is compared, and each world has to have the same luck.
    days.take_turn(user, edit own_db, edit own_tx, id, number, turn, move)
  })
}

// Someone who isn't on a corner is answered just as they would be by a server with no corners.
pub fn hides_corners(db: State, user: User, id: Text, number: Int) -> ProofOnly<Bool>
    fails nothing {
  claim result

  if db.corners.get(id) is some(corner) and corner.people.has(user.id) { return proof_only(true) }
  is_as_if_empty(
    db,
    world => (
      answer(() => board.show(user, world, id, number)),
      answer(() => lobby.show(user, world, id)),
      answer(() => history.show(user, world, id)),
      answer(() => patter.list(user, world, id)),
    ),
  )
}

fn is_as_if_empty<T: Owned>(db: State, ask: fn(State) -> T) -> ProofOnly<Bool> {
  (real, empty) = (ask(db), ask(State()))
  proof_only(identical(real, empty))
}
