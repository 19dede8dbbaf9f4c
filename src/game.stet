// One day's play: whose turn it is, and where the coins go. It knows buskers only by their seats,
// and has nothing secret in it.
import server/store
import ../share/street { Act, Passerby, Purse, coins_in_ring }
import ../share/turn { Hat, Turn }

pub const line_length = 6

pub type Seats = Int where 2 <= it <= 6
pub type Rounds = Int where 1 <= it <= 12

// Someone who is about to join the line.
pub data Arrival { favorite: Act, purse: Purse }

// `people` has everyone who has come along today, in that order, and `coins` is by seat.
pub type Game {
  pub readonly rounds: Rounds,
  pub readonly coins: List<Int>,
  pub readonly people: List<Passerby>,
  pub readonly turns: List<Turn>,
}
  claim 2 <= @coins.size <= 6
  claim @turns.size <= @rounds * @coins.size
  claim every turn in @turns { 0 <= turn.seat < @coins.size }
  // The seats play in order, so everyone gets one turn in each round.
  claim every at, turn in @turns { turn.seat == at % @coins.size }
  claim @people.count(is_in_line) == 6
  // A crowd is only there straight after an act.
  claim coins_in_ring(@people) == 0 or @turns.last()?.outcome is some(:performed(..))
  // The diary and the results are worked out from `turns`, and they agree with the coins.
  // allow(slow-guard): a game has at most 6 seats and 72 turns.
  claim every seat, earned in @coins { earned == @turns.sum(turn => share_of(turn, seat)) }
  // Every coin came from a purse, and no purse is counted twice.
  claim @coins.sum() == coins_paid(@people)

pub Game is store.Row

pub fn coins_paid(people: [Passerby]) -> Int {
  people.sum(person => if person.place is :paid { Int(person.purse) } else { 0 })
}

fn is_in_line(person: Passerby) -> Bool { person.place is :in_line }

// What a turn's record says that `seat` earned from it.
spec fn share_of(turn: Turn, seat: Int) -> Int {
  :collected(hat) = turn.outcome else return 0
  half = hat.crowd.coins / 2
  (if seat == turn.seat { hat.crowd.coins - half } else { 0 })
    + (if seat == (hat.partner else turn.seat) { half } else { 0 })
}

pub fn Game.new(seats: Seats, rounds: Rounds, arrivals: [Arrival; line_length]) -> Game {
  Game { rounds, coins: List.filled(seats, 0), people: arrivals.map(in_line), turns: [] }
}

fn in_line(arrival: Arrival) -> Passerby {
  Passerby { favorite: arrival.favorite, purse: arrival.purse }
}

pub fn Game.is_over(self) -> Bool { @turns.size >= @rounds * @coins.size }

pub fn Game.current_seat(self) -> Int { @turns.size % @coins.size }

// The seat that would get half if `collector` passed the hat.
pub fn Game.partner_of(self, collector: Int) -> Int? {
  claim match result {
    some(partner) => any at in 0..@turns.size {
      @turns[at].seat == partner
        and is_another_performing(@turns[at], collector)
        and every later in at + 1..@turns.size {
          not is_another_performing(@turns[later], collector)
        }
    }
    none => every turn in @turns { not is_another_performing(turn, collector) }
  }

  @turns.last_where(turn => turn.seat != collector and turn.outcome is :performed(..))?.seat
}

spec fn is_another_performing(turn: Turn, collector: Int) -> Bool {
  turn.outcome is not :collected(_) and turn.seat != collector
}

// The current busker performs. As many of `arrivals` join the line as stepped out of it.
pub fn Game.perform(edit self, act: Act, arrivals: [Arrival; line_length]) {
  require not @is_over()
  claim @coins == old @coins and @rounds == old @rounds
  claim @turns
    == old @turns + [
      Turn {
        seat: old @current_seat(),
        outcome: :performed(act, street.effect_of(act, old @people)),
      },
    ]
  claim @people.size >= old @people.size
  claim every i, person in old @people { @people[i] == person.after_act(act) }
  claim every i in old @people.size..@people.size { @people[i].place is :in_line }
  claim every i, person in @people[old @people.size..] {
    person.favorite == arrivals[i].favorite and person.purse == arrivals[i].purse
  }

  effect = street.effect_of(act, @people)
  newcomers = arrivals[..effect.drawn.people].map(in_line)
  seat = @current_seat()
  prove newcomers.count(is_in_line) == effect.drawn.people
  proof line_loses_the_drawn(@people, act)
  @people = @people.map(person => person.after_act(act)) + newcomers
  @turns.push(Turn { seat, outcome: :performed(act, effect) })
}

proof fn line_loses_the_drawn(people: [Passerby], act: Act) {
  claim people.map(person => person.after_act(act)).count(is_in_line)
    == people.count(is_in_line) - people.count(person => person.is_drawn_by(act))

  if people.size > 0 { line_loses_the_drawn(people[..people.size - 1], act) }
}

// The current busker collects from everyone in the ring.
pub fn Game.pass_hat(edit self) {
  require not @is_over()
  spec collector = old @current_seat()
  spec takings = coins_in_ring(old @people)
  spec half = if old @partner_of(collector) is none { 0 } else { takings / 2 }
  claim @people == (old @people).map(person => person.after_hat())
  claim @coins.size == old @coins.size and @rounds == old @rounds
  claim every seat, had in old @coins {
    @coins[seat] - had
      == if seat == collector {
        takings - half
      } else if some(seat) == old @partner_of(collector) {
        half
      } else {
        0
      }
  }

  spec crowd_size = (old @people).count(person => person.place is :in_ring(_))
  claim @turns.size == old @turns.size + 1 and @turns[..old @turns.size] == old @turns
  claim @turns.last() is some(Turn { seat, outcome: :collected(hat) })
    and seat == collector
    and hat.crowd.people == crowd_size
    and hat.crowd.coins == takings
    and hat.partner == old @partner_of(collector)

  // Nobody keeps a whole crowd's coins: the busker just before them always gets half.
  spec just_before = (collector + old @coins.size - 1) % old @coins.size
  claim @coins[just_before] == old @coins[just_before] + takings / 2

  // A second hat would find nothing, and nobody is ever worse off.
  claim coins_in_ring(@people) == 0
  claim every seat, had in old @coins { @coins[seat] >= had }

  seat = @current_seat()
  hat = Hat {
    crowd: street.group(@people.filter(person => person.place is :in_ring(_))),
    partner: @partner_of(seat),
  }

  shares = street.split(hat.crowd.coins)
  @coins[seat] += shares.collector
  @coins[hat.partner else seat] += shares.partner
  proof count_same(@people, is_in_line, person => is_in_line(person.after_hat()))
  @people = @people.map(person => person.after_hat())
  @turns.push(Turn { seat, outcome: :collected(hat) })
}

// 1 for the richest. Buskers with equal coins share a place.
pub fn Game.place_of(self, seat: Int) -> Int {
  require 0 <= seat < @coins.size
  claim (result == 1) == (every other in @coins { other <= @coins[seat] })

  1 + @coins.count(other => other > @coins[seat])
}

// A tie is a shared win, unless nobody took a coin.
pub fn Game.is_won_by(self, seat: Int) -> Bool {
  require 0 <= seat < @coins.size
  claim result
    == (@turns.size == @rounds * @coins.size
      and @coins[seat] > 0
      and every other in @coins { other <= @coins[seat] })

  @is_over() and @coins[seat] > 0 and @place_of(seat) == 1
}
