// The sentences that describe the street.
import ../../share/street { Act, Passerby }

pub fn coins(count: Int) -> Text { count.with_noun("coin", "coins") }
pub fn people(count: Int) -> Text { count.with_noun("person", "people") }
pub fn fans(count: Int) -> Text { count.with_noun("fan", "fans") }

pub fn describe(person: Passerby) -> Text {
  basics = "Likes {person.favorite.name}, has {coins(person.purse)}"
  :in_ring(watched) = person.place else return basics
  seen = Act.all
    .filter(act => watched.times(act) > 0)
    .map(act => "{act.name} {if watched.times(act) == 1 { "once" } else { "twice" }}")
  "{basics}, has seen {seen.join(" and ")}"
}
