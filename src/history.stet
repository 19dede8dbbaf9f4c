// A corner's finished days and festivals, and how its buskers have done over all of them.
import fields
import server/backend { User }
import ../share/writing { SelfContained }
import ./access
import ./day { Day }
import ./shown_name
import ./standings { Standings }
import ./state { State }

// `winners` is a phrase that's ready to show, such as "Ann, Bo" or "Nobody".
pub data PastDay { number: Int, ended: Moment, winners: Text, coins: Int }

pub data Record {
  id: Text,
  name: SelfContained,
  days: Int = 0,
  wins: Int = 0,
  coins: Int = 0,
  festivals_won: Int = 0,
}

pub PastDay is fields.Fields
pub Record is fields.Fields

// `days` and `festivals` have the newest first, and `records` the most wins, and then the most
// coins.
pub data History { days: List<PastDay>, festivals: List<Standings>, records: List<Record> }

export query show(user: User, db: State, id: Text) -> History {
  finished = access.days(db, user, id).filter(((_, day)) => day.game.is_over())
  festivals = access.festivals(db, user, id)
    .map(((number, festival)) => standings.of(db, user, id, number, festival))
    .filter(festival => festival.stage is not :under_way)
  History {
    days: finished.reversed().map(((number, day)) => past_day(db, number, day)),
    festivals: festivals.reversed(),
    records: records(db, finished, festivals).sorted_by(record => (-record.wins, -record.coins)),
  }
}

fn past_day(db: State, number: Int, day: Day) -> PastDay {
  var winners = List<SelfContained>()
  for at, seat in day.seats {
    if day.game.is_won_by(at) { winners.push(shown_name.of_player(db, seat.player)) }
  }

  PastDay {
    number,
    ended: day.turn_began,
    winners: if winners.is_empty() { "Nobody" } else { winners.join(", ") },
    coins: day.game.coins.max() else never,
  }
}

fn records(db: State, days: [(Int, Day)], festivals: [Standings]) -> List<Record> {
  var by_id = Map<Text, Record>()
  for (_, day) in days {
    for at, seat in day.seats {
      id = seat.player.id()
      if not by_id.has(id) {
        by_id[id] = Record { id, name: shown_name.of_player(db, seat.player) }
      }

      edit record = by_id[id]
      record.days += 1
      record.coins += day.game.coins[at]
      if day.game.is_won_by(at) { record.wins += 1 }
    }
  }

  for festival in festivals {
    for entrant in festival.entrants {
      if entrant.has_won { by_id[entrant.id].festivals_won += 1 }
    }
  }

  by_id.values()
}
