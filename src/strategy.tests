import ../share/corner { HouseBusker }
import ../share/street { Purse }
import ./game { Arrival, played }

const mixed = Hand { cards: [:music, :juggling, :magic] }

test "the server plays the card that leaves the most coins in the ring" {
  expect choose(:house(:pip), mixed, played([])) == :perform(:juggling)

  // Only juggling has been seen twice, and magic's fans have more than music's.
  expect choose(:person("ann"), mixed, played([:juggling, :juggling])) == :perform(:magic)
}

test "each house busker has their own idea of enough" {
  nine_coins = played([:juggling])
  expect choose(:house(:pip), mixed, nine_coins) == :pass_hat
  expect choose(:house(:marlo), mixed, nine_coins) == :perform(:magic)

  fifteen_coins = played([:juggling, :music])
  expect choose(:house(:marlo), mixed, fifteen_coins) == :pass_hat
  expect choose(:house(:zora), mixed, fifteen_coins) == :perform(:magic)
}

// The first seat has drawn three people with `coins` between them, and magic would draw more.
pub fn with_a_crowd(coins: Int) -> Game {
  var line = [Arrival { favorite: :magic, purse: 1 }; 6]
  for at in 0..3 {
    line[at] = Arrival { favorite: :music, purse: Purse((coins + at) / 3) }
  }

  var game = Game(2, 3, line)
  game.perform(:music, line)
  game
}

test "a house busker passes the hat as soon as there's enough, and not a coin sooner" {
  for (busker, enough) in [(HouseBusker.pip, 8), (:marlo, 14), (:zora, 21)] {
    expect choose(:house(busker), mixed, with_a_crowd(enough)) == :pass_hat
    expect choose(:house(busker), mixed, with_a_crowd(enough - 1)) is :perform(_)
  }
}

test "a house busker collects before it would spoil the crowd, and on the last turn" {
  expect choose(:house(:zora), Hand { cards: [:juggling; 3] }, played([:juggling, :juggling]))
    == :pass_hat
  expect choose(:house(:zora), mixed, played([:music], seats: 2, rounds: 1)) == :pass_hat
}
