// Everything that's left to chance. It's drawn when it's needed, so there's no deck to peek at.
import random
import sha256
import server/backend { Tx }
import ../share/corner { code_alphabet, code_length }
import ../share/street { Act, Purse }
import ./game { Arrival, line_length }

// A change can't ask the system for random numbers, but it can make ids that nobody can guess. Each
// draw has a generator of its own, so that what's shown of one says nothing about another.
fn dice(edit tx: Tx) -> random.Rng {
  seed = sha256.sha256(tx.new_id())
  random.new(seed.load_le64(0))
}

pub fn invitation_code(edit tx: Tx) -> Text {
  claim result.size == code_length

  var rng = dice(edit tx), code = ""
  for _ in 0..code_length { code.push(code_alphabet[rng.below(code_alphabet.size)]) }
  code
}

pub fn shuffle<T>(edit tx: Tx, edit items: [T]) {
  var rng = dice(edit tx)
  rng.shuffle(edit items)
}

pub fn card(edit tx: Tx) -> Act {
  var rng = dice(edit tx)
  any_act(edit rng)
}

// Enough people to fill the whole line.
pub fn arrivals(edit tx: Tx) -> [Arrival; line_length] {
  claim every person in result { person.purse <= 6 or person.purse == 9 }

  var rng = dice(edit tx), people = [Arrival { favorite: :music, purse: 1 }; line_length]
  for edit person in people {
    person = Arrival { favorite: any_act(edit rng), purse: purses[rng.below(purses.size)] }
  }

  people
}

// Most purses are light, and one in sixteen is worth a detour.
const purses: [Purse; 16] = [1, 1, 2, 2, 2, 2, 3, 3, 3, 3, 4, 4, 5, 5, 6, 9]

fn any_act(edit rng: random.Rng) -> Act { Act.all[rng.below(Act.all.size)] }
