// How the server chooses a move. It's given just one hand and what everyone can see.
import ../share/street { Act, Passerby }
import ../share/turn { Move }
import ./day { Player }
import ./game { Game }
import ./hand { Hand }

pub fn choose(player: Player, hand: Hand, game: Game) -> Move {
  // The move is always allowed, so the server's turn can't hold up a day.
  claim match result {
    :perform(act) => hand.cards.has(act)
    :pass_hat => street.coins_in_ring(game.people) > 0
  }

  // A stand-in never passes someone's hat.
  claim if player is :person(_) { result is :perform(_) }

  best = best_card(hand, game.people)
  :house(busker) = player else return :perform(best)
  takings = street.coins_in_ring(game.people)
  is_last_turn = game.turns.size + 1 == game.rounds * game.coins.size
  can_grow = street.effect_of(best, game.people).gain() > 0
  if takings > 0 and (takings >= busker.enough or is_last_turn or not can_grow) {
    :pass_hat
  } else {
    :perform(best)
  }
}

fn best_card(hand: Hand, people: [Passerby]) -> Act {
  hand.cards.max_by(act => street.effect_of(act, people).gain()) else never
}
