// What a corner's buskers see of a festival: its standings, and its orders of play.
import server/backend { User }
import ../share/corner { DayLength, Pace }
import ./access
import ./board
import ./day { Day, Player }
import ./festival { Festival }
import ./state { State }

// What an entrant has from one day. A day is only won once it's over.
pub data Takings { coins: Int, has_won: Bool }

pub data Entrant {
  key id: Text,
  name: Text,
  days: List<Takings>,  // for each day that has begun
  total: Int,
  place: Int,
  has_won: Bool,   // false until the last day is over
  has_left: Bool,  // false once the festival has ended
  is_you: Bool,
}

pub type Stage = under_way | played_out | called_off

// `number` and `first_day` are its number and that of its first day, on the corner.
pub data Standings {
  key number: Int,
  first_day: Int,
  days_begun: Int,
  stage: Stage,
  entrants: List<Entrant>,
}

// `orders` has the names in each day's order of play.
pub data Program { standings: Standings, length: DayLength, pace: Pace, orders: List<List<Text>> }

// The festival that a corner's day is part of, if there is one.
pub fn program(db: State, user: User, id: Str, day_number: Int) -> Program? {
  (number, festival) = try access.festival_of_day(db, user, id, day_number)
  Program {
    standings: of(db, user, id, number, festival),
    length: festival.length,
    pace: festival.pace,
    orders: List.filled_by(
      festival.entrants.size,
      day => festival.order(day).map(player => board.name_of(db, player)),
    ),
  }
}

pub fn of(db: State, user: User, id: Str, number: Int, festival: Festival) -> Standings {
  corner = access.corner(db, user, id)
  days = access.festival_days(db, user, id, festival)
  stage = stage_of(db, id, festival)
  takings = festival.entrants.map(player => days.map(day => takings_of(day, player)))
  entrants = List.filled_by(festival.entrants.size, at => {
    player = festival.entrants[at]
    (total, place) = (total_of(takings[at]), place_among(takings, takings[at]))
    Entrant {
      id: player.owner(),
      name: board.name_of(db, player),
      days: takings[at],
      total,
      place,
      has_won: stage is :played_out and place == 1 and total > 0,
      has_left: stage is :under_way and not corner.has(player),
      is_you: player == :person(user.id),
    }
  })

  Standings { number, first_day: festival.first_day, days_begun: days.size, stage, entrants }
}

fn stage_of(db: State, id: Str, festival: Festival) -> Stage {
  if festival.called_off_after is not none { return :called_off }
  if db.has_ended(id, festival) { :played_out } else { :under_way }
}

fn takings_of(day: Day, player: Player) -> Takings {
  seat = day.seats.find_where(seat => seat.player == player)
    else panic("each of a festival's days seats all of its entrants")
  Takings { coins: day.game.coins[seat], has_won: day.game.is_won_by(seat) }
}

fn total_of(days: [Takings]) -> Int { days.sum(day => day.coins) }

// Places go by total coins, then by days won, and otherwise are shared.
fn place_among(everyone: [List<Takings>], own: [Takings]) -> Int {
  1 + everyone.count(other => score(other) > score(own))
}

fn score(days: [Takings]) -> (Int, Int) { (total_of(days), days.count(day => day.has_won)) }
