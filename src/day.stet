// A day on a corner: its game, and who is in each seat.
import ../share/corner { HouseBusker, Pace }
import ./game { Game }

// The corner's id, and the day's number there, from 1.
pub type DayKey = (Text, Int)

pub type Player = person(id: Text) | house(HouseBusker)

// Tells players apart, as the owners of hands and in the league and the standings. A house busker's
// has a space in it, which no account's does. It's saved with each hand, so it mustn't change.
pub fn Player.id(self) -> Text {
  match self {
    :person(id) => id
    :house(busker) => "house {busker.name}"
  }
}

pub data Seat { player: Player, is_on_break: Bool = false }

// `turn_began` is when the last move was made, so for a day that's over, it's when that ended.
pub data Day { seats: List<Seat>, pace: Pace, game: Game, turn_began: Moment }
  where seats.size == game.coins.size

pub fn Day.seat_of(self, person_id: Str) -> Int? {
  @seats.find_where(seat => seat.player is :person(id) and id == person_id)
}

pub fn Day.is_turn_of(self, person_id: Str) -> Bool {
  claim result
    == (@game.turns.size < @game.rounds * @seats.size
      and @seats[@game.turns.size % @seats.size].player is :person(id)
      and id == person_id)

  not @game.is_over() and @current().player is :person(id) and id == person_id
}

// This gives people time to see the last move before the server makes the next.
const server_pause = 3s

// When the server will take the current turn, unless its busker does first.
pub fn Day.due(self) -> Moment? {
  if @game.is_over() { return none }
  is_present = @current().player is :person(_) and not @current().is_on_break
  @turn_began + if is_present { @pace.limit } else { server_pause }
}

pub fn Day.is_overdue(self, now: Moment) -> Bool {
  // Someone who isn't on a break gets all of the time that the host allowed.
  claim if result and @current() is Seat { player: :person(_), is_on_break: false } {
    now >= @turn_began + @pace.limit
  }

  // Nobody else is waited for longer than three seconds, and a day that's over waits for nobody.
  spec is_present = @current() is Seat { player: :person(_), is_on_break: false }
  claim result
    == (not @game.is_over() and now >= @turn_began + if is_present { @pace.limit } else { 3s })

  @due() is some(due) and due <= now
}

pub fn Day.current(self) -> read Seat { @seats[@game.current_seat()] }
