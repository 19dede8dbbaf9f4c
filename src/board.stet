// What a busker sees of a day.
import server/backend { User }
import ../share/street { Act, Passerby }
import ../share/turn { Turn }
import ../share/writing { SelfContained }
import ./access
import ./day { Day }
import ./shown_name
import ./standings { Program }
import ./state { Corner, State }

pub data Busker {
  key seat: Int,
  name: SelfContained,
  coins: Int,
  place: Int,
  has_won: Bool,
  is_house: Bool,
  is_on_break: Bool,
  has_left: Bool,  // false once the day is over
}

// `number` is their place among everyone who has come along today.
pub data Onlooker { key number: Int, person: Passerby }

// The turn that's waiting to be played. `partner` is the seat that would get half of a hat.
pub data OpenTurn { seat: Int, partner: Int?, due: Moment }

pub data Board {
  rounds: Int,
  buskers: List<Busker>,      // in the order of play
  onlookers: List<Onlooker>,  // those in the line or the ring
  turns: List<Turn>,
  open_turn: OpenTurn?,  // none once the day is over
  my_seat: Int?,         // none for someone who is only watching
  my_cards: List<Act>,
  festival: Program?,  // none for a single day
}

export query show(user: User, db: State, id: Text, number: Int) -> Board {
  day = access.day(db, user, id, number)
  Board {
    rounds: day.game.rounds,
    buskers: buskers(db, access.corner(db, user, id), day),
    onlookers: onlookers(day),
    turns: day.game.turns,
    open_turn: open_turn(day),
    my_seat: day.seat_of(user.id),
    my_cards: my_cards(db, user, id, day),
    festival: standings.program(db, user, id, number),
  }
}

fn buskers(db: State, corner: Corner, day: Day) -> List<Busker> {
  List.filled_by(day.seats.size, seat => Busker {
    seat,
    name: shown_name.of_player(db, day.seats[seat].player),
    coins: day.game.coins[seat],
    place: day.game.place_of(seat),
    has_won: day.game.is_won_by(seat),
    is_house: day.seats[seat].player is :house(_),
    is_on_break: day.seats[seat].is_on_break,
    has_left: not day.game.is_over() and not corner.has(day.seats[seat].player),
  })
}

fn onlookers(day: Day) -> List<Onlooker> {
  var found = List<Onlooker>()
  for number, person in day.game.people {
    if person.place is :in_line | :in_ring(_) { found.push(Onlooker { number, person }) }
  }

  found
}

fn open_turn(day: Day) -> OpenTurn? {
  due = try day.due()
  seat = day.game.current_seat()
  OpenTurn { seat, partner: day.game.partner_of(seat), due }
}

fn my_cards(db: State, user: User, id: Str, day: Day) -> List<Act> {
  if day.game.is_over() { return [] }
  seat = day.seat_of(user.id) else return []
  hand = access.own_hand(db, user, id, seat) else panic("every seat is dealt a hand")
  hand.cards[..]
}
