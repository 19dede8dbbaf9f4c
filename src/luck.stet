// Everything that's left to chance. It's drawn when it's needed, so there's no deck to peek at.
import random
import sha256
import server/backend { Tx }
import ../share/corner { code_alphabet, code_length }

// A change can't ask the system for random numbers, but it can make ids that nobody can guess. Each
// draw has a generator of its own, so that what's shown of one says nothing about another.
fn dice(edit tx: Tx) -> random.Rng {
  seed = sha256.sha256(tx.new_id())
  random.new(seed.load_le64(0))
}

pub fn invitation_code(edit tx: Tx) -> Text {
  var rng = dice(edit tx), code = ""
  for _ in 0..code_length { code.push(code_alphabet[rng.below(code_alphabet.size)]) }
  code
}
