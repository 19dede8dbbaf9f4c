// The sentences that describe the street.
import ../../share/street { Act, Effect, Passerby }
import ../../share/turn { Hat, Turn }
import ../../src/standings { Program, Standings }

pub fn coins(count: Int) -> Text { count.with_noun("coin", "coins") }
pub fn people(count: Int) -> Text { count.with_noun("person", "people") }
fn fans(count: Int) -> Text { count.with_noun("fan", "fans") }

pub fn describe(person: Passerby) -> Text {
  basics = "Likes {person.favorite.name}, has {coins(person.purse)}"
  :in_ring(watched) = person.place else return basics
  seen = Act.all
    .filter(act => watched.times(act) > 0)
    .map(act => "{act.name} {if watched.times(act) == 1 { "once" } else { "twice" }}")
  "{basics}, has seen {seen.join(" and ")}"
}

// `names` are the buskers', by seat.
pub fn recount(turn: Turn, names: [Text]) -> Text {
  name = names[turn.seat]
  match turn.outcome {
    :performed(act, effect) => recount_act(name, act, effect)
    :collected(hat) => recount_hat(name, hat, names)
  }
}

fn recount_act(name: Str, act: Act, effect: Effect) -> Text {
  Effect { drawn, bored } = effect
  newcomers = if drawn.people == 0 {
    "nobody"
  } else {
    "{fans(drawn.people)} with {coins(drawn.coins)}"
  }

  opening = "{name} {did(act)}, and drew {newcomers}."
  if bored.people == 0 { return opening }
  "{opening} {people(bored.people)} had seen it twice, and left with {coins(bored.coins)}."
}

table did(act: Act) -> Str {
  :juggling => "juggled"
  :music    => "played music"
  :magic    => "did magic"
}

fn recount_hat(name: Str, hat: Hat, names: [Text]) -> Text {
  opening = "{name} passed the hat for {coins(hat.crowd.coins)}"
  partner = hat.partner else return "{opening}."
  shares = street.split(hat.crowd.coins)
  "{opening}: {shares.collector} to {name} and {shares.partner} to {names[partner]}."
}

pub fn time_left(left: Duration) -> Text {
  seconds = max(0, left.ms()).ceil_div(1_000)
  if seconds >= 3_600 { return (seconds / 3_600).with_noun("hour", "hours") }
  "{seconds / 60}:{(seconds % 60).zero_pad(2)}"
}

pub fn headline(winners: [Text], prize: Str = "day") -> Text {
  last = winners.last() else return "Nobody won the {prize}"
  if winners.size == 1 { return "{last} wins the {prize}" }
  "{winners[..winners.size - 1].join(", ")} and {last} share the {prize}"
}

// How a festival ended.
pub fn outcome(festival: Standings) -> Text {
  if festival.stage is :called_off { return "Called off" }
  winners = festival.entrants.filter(entrant => entrant.has_won)
  headline(winners.map(entrant => entrant.name), prize: "festival")
}

// `number` is the day's on its corner, but a festival counts its own.
pub fn day_title(number: Int, festival: read Program?) -> Text {
  standings = festival?.standings else return "Day {number}"
  "Day {number - standings.first_day + 1} of {standings.entrants.size}"
}
