// One day's play: whose turn it is, and where the coins go. It knows buskers only by their seats,
// and has nothing secret in it.
import server/store
import ../share/street { Act, Passerby, Purse, coins_in_ring }
import ../share/turn { Hat, Turn }

pub const line_length = 6

pub type Seats = Int where 2 <= it <= 6
pub type Rounds = Int where 1 <= it <= 12

// Someone who is about to join the line.
pub data Arrival { favorite: Act, purse: Purse }

// `people` has everyone who has come along today, in that order, and `coins` is by seat.
pub type Game {
  pub readonly rounds: Rounds,
  pub readonly coins: List<Int>,
  pub readonly people: List<Passerby>,
  pub readonly turns: List<Turn>,
}
  claim 2 <= @coins.size <= 6
  claim @turns.size <= @rounds * @coins.size
  claim every turn in @turns { 0 <= turn.seat < @coins.size }
  // Every coin came from a purse, and no purse is counted twice.
  claim @coins.sum() == coins_paid(@people)

pub Game is store.Row

pub fn coins_paid(people: [Passerby]) -> Int {
  people.sum(person => if person.place is :paid { Int(person.purse) } else { 0 })
}

pub fn Game.new(seats: Seats, rounds: Rounds, arrivals: [Arrival; line_length]) -> Game {
  Game { rounds, coins: List.filled(seats, 0), people: arrivals.map(in_line), turns: [] }
}

fn in_line(arrival: Arrival) -> Passerby {
  Passerby { favorite: arrival.favorite, purse: arrival.purse }
}

pub fn Game.is_over(self) -> Bool { @turns.size >= @rounds * @coins.size }

pub fn Game.current_seat(self) -> Int { @turns.size % @coins.size }

// The seat that would get half if `collector` passed the hat.
pub fn Game.partner_of(self, collector: Int) -> Int? {
  claim match result {
    some(partner) => any at in 0..@turns.size {
      @turns[at].seat == partner
        and is_another_performing(@turns[at], collector)
        and every later in at + 1..@turns.size {
          not is_another_performing(@turns[later], collector)
        }
    }
    none => every turn in @turns { not is_another_performing(turn, collector) }
  }

  @turns.last_where(turn => turn.seat != collector and turn.outcome is :performed(..))?.seat
}

spec fn is_another_performing(turn: Turn, collector: Int) -> Bool {
  turn.outcome is not :collected(_) and turn.seat != collector
}

// The current busker performs. As many of `arrivals` join the line as stepped out of it.
pub fn Game.perform(edit self, act: Act, arrivals: [Arrival; line_length]) {
  require not @is_over()
  claim @coins == old @coins and @rounds == old @rounds
  claim @turns
    == old @turns + [
      Turn {
        seat: old @current_seat(),
        outcome: :performed(act, street.effect_of(act, old @people)),
      },
    ]
  claim @people.size >= old @people.size
  claim every i, person in old @people { @people[i] == person.after_act(act) }
  claim every i in old @people.size..@people.size { @people[i].place is :in_line }

  effect = street.effect_of(act, @people)
  newcomers = arrivals[..effect.drawn.people].map(in_line)
  seat = @current_seat()
  @people = @people.map(person => person.after_act(act)) + newcomers
  @turns.push(Turn { seat, outcome: :performed(act, effect) })
}

// The current busker collects from everyone in the ring.
pub fn Game.pass_hat(edit self) {
  require not @is_over()
  spec collector = old @current_seat()
  spec takings = coins_in_ring(old @people)
  spec half = if old @partner_of(collector) is none { 0 } else { takings / 2 }
  claim @people == (old @people).map(person => person.after_hat())
  claim @coins.size == old @coins.size and @rounds == old @rounds
  claim every seat, had in old @coins {
    @coins[seat] - had
      == if seat == collector {
        takings - half
      } else if some(seat) == old @partner_of(collector) {
        half
      } else {
        0
      }
  }

  // A second hat would find nothing, and nobody is ever worse off.
  claim coins_in_ring(@people) == 0
  claim every seat, had in old @coins { @coins[seat] >= had }

  seat = @current_seat()
  hat = Hat {
    crowd: street.group(@people.filter(person => person.place is :in_ring(_))),
    partner: @partner_of(seat),
  }

  shares = street.split(hat.crowd.coins)
  @coins[seat] += shares.collector
  @coins[hat.partner else seat] += shares.partner
  @people = @people.map(person => person.after_hat())
  @turns.push(Turn { seat, outcome: :collected(hat) })
}

// 1 for the winner. Buskers with equal coins share a place.
pub fn Game.place_of(self, seat: Int) -> Int { 1 + @coins.count(other => other > @coins[seat]) }
