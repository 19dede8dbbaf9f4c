// A busker's cards. They're saved apart from the day, as a private row.
import ../share/street { Act }

pub const hand_size = 3

pub data Hand { cards: [Act; hand_size] }

// Returns the hand with one `act` card swapped for `drawn`, or none if it has no such card.
pub fn Hand.after_playing(self, act: Act, drawn: Act) -> Hand? {
  claim (result is not none) == @cards.has(act)
  claim if result is some(next) { is_permutation(next.cards + [act], @cards + [drawn]) }
  claim if result is some(next) { keeps_the_other_cards(self, next, act) }

  [first, second, third] = @cards
  if first == act { return Hand { cards: [second, third, drawn] } }
  if second == act { return Hand { cards: [first, third, drawn] } }
  if third == act { return Hand { cards: [first, second, drawn] } }
  none
}

expect Hand { cards: [:music, :magic, :music] }.after_playing(:music, :juggling)
  == Hand { cards: [:magic, :music, :juggling] }

expect Hand { cards: [:music, :magic, :music] }.after_playing(:juggling, :music) is none

// Whether `kept` still has all of `held`, apart from one `played` card.
pub fn keeps_the_other_cards(held: Hand, kept: Hand, played: Act) -> Bool {
  Act.all.all(act => {
    spent = if act == played { 1 } else { 0 }
    kept.cards.count(card => card == act) >= held.cards.count(card => card == act) - spent
  })
}
