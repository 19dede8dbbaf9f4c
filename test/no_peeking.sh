#!/bin/sh
# Adds requests that give a hand away to a copy of the project, and fails unless each is refused.
set -eu
project=$(cd "$(dirname "$0")/.." && pwd)
work=$(mktemp -d)
trap 'rm -rf "$work"' EXIT
cd "$project"
cp -r package.stet saved share site src "$work"
cd "$work"

# Takes the error that the request has to get, and reads the request from standard input.
refuses() {
  {
    echo 'import server/private_rows { Private }'
    echo 'import ../share/street { Act }'
    echo 'import ./hand { Hand }'
    cat "$project/src/stand_in.stet" -
  } > src/stand_in.stet
  if stet check src/main.stet > report 2>&1 || ! grep -q "error: $1" report; then
    echo "Expected the error '$1' for a request that gives a hand away, but got:"
    cat report
    exit 1
  fi
}

refuses private-field <<'END'
export query guess(user: User, db: State, id: Text, seat: Int, a: Act, b: Act, c: Act) -> Bool {
  _ = access.corner(db, user, id)
  stored = db.hands.get((id, seat)) else return false
  stored == Private(stored.owner, Hand { cards: [a, b, c] })
}
END

refuses other-route <<'END'
export query guess(user: User, db: State, id: Text, seat: Int, a: Act, b: Act, c: Act) -> Bool {
  _ = access.corner(db, user, id)
  stored = db.hands().get((id, seat)) else return false
  stored == Private(stored.owner, Hand { cards: [a, b, c] })
}
END

refuses other-route <<'END'
export mutation dare(user: User, edit db: State, id: Text, seat: Int, a: Act, b: Act, c: Act) {
  _ = access.corner(db, user, id)
  stored = db.hands().get((id, seat)) else return
  if stored == Private(stored.owner, Hand { cards: [a, b, c] }) { fail calls.invalid("No.") }
}
END

# This needs no guess, since it compares one saved hand with another.
refuses other-route <<'END'
export query is_same(user: User, db: State, id: Text, other_id: Text, seat: Int) -> Bool {
  _ = access.corner(db, user, id)
  db.hands().get((id, seat)) == db.hands().get((other_id, seat))
}
END

refuses not-comparable <<'END'
export query try_out(user: User, db: State, id: Text, seat: Int, a: Act, b: Act, c: Act) -> Bool {
  day = access.day(db, user, id, db.days_started(id))
  var guessed = copy db
  guessed.put_hand((id, seat), Private(day.seats[seat].player.id(), Hand { cards: [a, b, c] }))
  guessed == db
}
END
