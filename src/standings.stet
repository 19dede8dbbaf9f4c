// What a corner's buskers see of a festival: its standings, and its orders of play.
import server/backend { User }
import ../share/corner { DayLength, Pace }
import ../share/writing { SelfContained }
import ./access
import ./day { Day, Player }
import ./festival { Festival }
import ./shown_name
import ./state { Corner, State }

// What an entrant has from one day. A day is only won once it's over.
pub data Takings { coins: Int, has_won: Bool }

pub data Entrant {
  key id: Text,
  name: SelfContained,
  days: List<Takings>,  // for each day that has begun
  total: Int,
  place: Int,
  has_won: Bool,   // false until the last day is over
  has_left: Bool,  // false once the festival has ended
  is_you: Bool,    // The page no longer reads this, but one that was opened before a deploy may.
}

pub type Stage = under_way | played_out | called_off

// `number` and `first_day` are its number and that of its first day, on the corner.
pub data Standings {
  key number: Int,
  first_day: Int,
  days_begun: Int,
  stage: Stage,
  entrants: List<Entrant>,
}

// `orders` has the names in each day's order of play.
pub data Program {
  standings: Standings,
  length: DayLength,
  pace: Pace,
  orders: List<List<SelfContained>>,
}

// The festival that a corner's day is part of, if there is one.
pub fn program(db: State, user: User, id: Str, day_number: Int) -> Program? {
  (number, festival) = try access.festival_of_day(db, user, id, day_number)
  standings = of(db, user, id, number, festival)
  orders = orders_of(festival, standings.entrants)
  Program { standings, length: festival.length, pace: festival.pace, orders }
}

fn orders_of(festival: Festival, entrants: [Entrant]) -> List<List<SelfContained>> {
  List.filled_by(festival.entrants.size, day => {
    festival.order(day).map(player => copy entrants[festival.entrants.find(player) else never].name)
  })
}

pub fn of(db: State, user: User, id: Str, number: Int, festival: Festival) -> Standings {
  // Every day of the festival that has begun is counted, and no other.
  spec last = festival.called_off_after else (festival.first_day + festival.entrants.size - 1)
  claim if succeeds {
    festival.first_day + result.days_begun - 1 == min(last, db.days_started(id))
  }

  claim if succeeds { result.entrants.size == festival.entrants.size }
  claim if succeeds {
    every at, entrant in result.entrants {
      entrant.id == festival.entrants[at].id()
        and entrant.days.size == result.days_begun
        and entrant.total == entrant.days.sum(day => day.coins)
        and every later, shown in entrant.days {
          db.days.row((id, festival.first_day + later)) is some(day)
            and are_own(shown, day, festival.entrants[at])
        }
    }
  }

  claim if succeeds {
    every entrant in result.entrants {
      entrant.place == 1 + result.entrants.count(other => is_ahead(other, entrant))
    }
  }

  // Nobody wins a festival early, or one that was called off, or without a coin.
  spec is_played_out =
    festival.called_off_after is none and db.days.row((id, last))?.game.is_over() == true
  claim if succeeds {
    every entrant in result.entrants {
      entrant.has_won == (is_played_out and entrant.total > 0 and entrant.place == 1)
    }
  }

  corner = access.corner(db, user, id)
  days = access.festival_days(db, user, id, festival)
  stage = stage_of(db, id, festival)
  names = festival.entrants.map(player => shown_name.of_player(db, player))
  entrants = ranked(festival.entrants, names, days, stage, corner, user)
  Standings { number, first_day: festival.first_day, days_begun: days.size, stage, entrants }
}

fn ranked(
  players: [Player],
  names: [SelfContained],
  days: [Day],
  stage: Stage,
  corner: Corner,
  user: User,
) -> List<Entrant> {
  claim result.size == players.size
  claim every at, entrant in result {
    entrant.id == players[at].id()
      and entrant.days.size == days.size
      and entrant.total == entrant.days.sum(day => day.coins)
      and every later, shown in entrant.days { are_own(shown, days[later], players[at]) }
  }

  claim every entrant in result {
    entrant.place == 1 + result.count(other => is_ahead(other, entrant))
      and entrant.has_won == (stage is :played_out and entrant.total > 0 and entrant.place == 1)
  }

  takings = players.map(player => days.map(day => takings_of(day, player)))
  List.filled_by(players.size, at => {
    (total, place) = (total_of(takings[at]), place_among(takings, takings[at]))
    Entrant {
      id: players[at].id(),
      name: names[at],
      days: takings[at],
      total,
      place,
      has_won: stage is :played_out and place == 1 and total > 0,
      has_left: stage is :under_way and not corner.has(players[at]),
      is_you: players[at] == :person(user.id),
    }
  })
}

// Whether these are the takings of that player's seat.
spec fn are_own(shown: Takings, day: Day, player: Player) -> Bool {
  any at, seat in day.seats {
    seat.player == player
      and shown.coins == day.game.coins[at]
      and shown.has_won == day.game.is_won_by(at)
  }
}

spec fn is_ahead(one: Entrant, other: Entrant) -> Bool {
  one.total > other.total
    or (one.total == other.total
      and one.days.count(day => day.has_won) > other.days.count(day => day.has_won))
}

fn stage_of(db: State, id: Str, festival: Festival) -> Stage {
  if festival.called_off_after is not none { return :called_off }
  if db.has_ended(id, festival) { :played_out } else { :under_way }
}

fn takings_of(day: Day, player: Player) -> Takings {
  claim are_own(result, day, player)

  seat = day.seats.find_where(seat => seat.player == player)
    else panic("each of a festival's days seats all of its entrants")
  Takings { coins: day.game.coins[seat], has_won: day.game.is_won_by(seat) }
}

fn total_of(days: [Takings]) -> Int { days.sum(day => day.coins) }

// Places go by total coins, then by days won, and otherwise are shared.
fn place_among(everyone: [List<Takings>], own: [Takings]) -> Int {
  1 + everyone.count(other => score(other) > score(own))
}

fn score(days: [Takings]) -> (Int, Int) { (total_of(days), days.count(day => day.has_won)) }
