import ../share/street { Group }

pub fn fan(favorite: Act, purse: Purse) -> Arrival { Arrival { favorite, purse } }

// The juggling fans have 9 coins, the music fans 6 and the magic fans 7.
const opening_line: [Arrival; line_length] = [
  fan(:juggling, 4), fan(:music, 1), fan(:magic, 4), fan(:juggling, 5), fan(:music, 5),
  fan(:magic, 3),
]

pub const magic_fans: [Arrival; line_length] = [fan(:magic, 1); line_length]

fn sample_game(seats: Seats = 3, rounds: Rounds = 3) -> Game { Game(seats, rounds, opening_line) }

// Whoever joins the line meanwhile likes magic, and has one coin.
fn Game.perform_all(edit self, acts: [Act]) {
  for act in acts { @perform(act, magic_fans) }
}

pub fn played(acts: [Act], seats: Seats = 3, rounds: Rounds = 3) -> Game {
  var game = sample_game(seats, rounds)
  game.perform_all(acts)
  game
}

test "a hat is split with the last other busker to perform, and the odd coin is the collector's" {
  var game = sample_game()
  game.perform_all([:juggling, :music])
  game.pass_hat()
  expect game.coins == [0, 7, 8]
  expect game.turns[2] == Turn {
    seat: 2,
    outcome: :collected(Hat { crowd: Group { people: 4, coins: 15 }, partner: 1 }),
  }
}

test "the first seat shares with the last" {
  var game = sample_game()
  game.perform_all([:juggling, :music, :music])
  game.pass_hat()
  expect game.coins == [8, 0, 7]
}

test "people who are sent away don't pay" {
  var game = sample_game(seats: 4)
  game.perform_all([:juggling, :juggling, :music, :juggling])
  expect coins_in_ring(game.people) == 6
  game.pass_hat()
  expect game.coins == [3, 0, 0, 3]
}

test "a crowd pays just once, and a collector isn't a performer" {
  var game = sample_game()
  game.perform_all([:juggling])
  game.pass_hat()
  expect game.partner_of(2) == 0
  game.pass_hat()
  expect game.coins == [4, 5, 0]
  game.perform_all([:juggling, :music])
  game.pass_hat()
  expect game.coins == [4, 8, 3]
}

test "a collector doesn't share with themselves" {
  var game = sample_game()
  game.perform_all([:juggling, :music])
  expect game.partner_of(1) == 0
}

test "the day ends when everyone has had a turn in each round" {
  var game = sample_game(seats: 2, rounds: 2)
  game.perform_all([:music, :juggling, :juggling])
  expect not game.is_over() and game.current_seat() == 1
  game.pass_hat()
  expect game.is_over() and game.coins == [7, 8]
}

test "equal coins share a place" {
  var game = sample_game()
  game.perform_all([:music])
  game.pass_hat()
  expect [0, 1, 2].map(seat => game.place_of(seat)) == [1, 1, 3]
}

// ## A plain model
// This keeps a separate line and ring, with a list of the acts that each watcher has seen.

data Watcher { purse: Int, acts: List<Act> }

data Model {
  line: List<Arrival>,
  ring: List<Watcher> = [],
  performers: List<Int> = [],
  coins: List<Int>,
}

fn Model.perform(edit self, seat: Int, act: Act, arrivals: [Arrival]) {
  @ring.retain(watcher => watcher.acts.count(seen => seen == act) < 2)
  for waiting in @line {
    if waiting.favorite == act { @ring.push(Watcher { purse: waiting.purse, acts: [] }) }
  }

  for edit watcher in @ring { watcher.acts.push(act) }
  @line.retain(waiting => waiting.favorite != act)
  @line.extend(arrivals[..6 - @line.size])
  @performers.push(seat)
}

// Deals the coins out one at a time, starting with the collector.
fn Model.pass_hat(edit self, seat: Int) {
  partner = @performers.filter(other => other != seat).last() else seat
  for coin in 0..@ring.sum(watcher => watcher.purse) {
    @coins[if coin % 2 == 0 { seat } else { partner }] += 1
  }

  @ring.clear()
}

test "a game goes as the plain model does" (
  seats: Seats,
  moves: List<(turn.Move, [Arrival; line_length])>,
) {
  var game = sample_game(seats, rounds: 12)
  var model = Model { line: opening_line.map(it => it), coins: List.filled(seats, 0) }
  for number, (move, arrivals) in moves {
    if game.is_over() { break }
    match move {
      :perform(act) => {
        game.perform(act, arrivals)
        model.perform(number % seats, act, arrivals)
      }
      :pass_hat => {
        game.pass_hat()
        model.pass_hat(number % seats)
      }
    }

    expect game.coins == model.coins
    expect coins_in_ring(game.people) == model.ring.sum(watcher => watcher.purse)
    line = game.people.filter(person => person.place is :in_line)
    expect line.map(person => fan(person.favorite, person.purse)) == model.line
  }
}
