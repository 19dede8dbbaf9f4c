import ../../share/street { Effect, Group }
import ../../share/turn { Hat }

const names: List<Text> = ["Ann", "Bo"]

fn performance(drawn: Group, bored: Group) -> Text {
  recount(Turn { seat: 1, outcome: :performed(:juggling, Effect { drawn, bored }) }, names)
}

fn collection(crowd: Group, partner: Int?) -> Text {
  recount(Turn { seat: 0, outcome: :collected(Hat { crowd, partner }) }, names)
}

expect performance(Group {}, Group {}) == "Bo juggled, and drew nobody."

expect performance(Group { people: 1, coins: 4 }, Group { people: 2, coins: 3 })
  == "Bo juggled, and drew 1 fan with 4 coins. 2 people had seen it twice, and left with 3 coins."

expect collection(Group { people: 3, coins: 9 }, partner: 1)
  == "Ann passed the hat for 9 coins: 5 to Ann and 4 to Bo."

expect collection(Group { people: 1, coins: 1 }, partner: none) == "Ann passed the hat for 1 coin."

expect time_left(24h) == "24 hours"
expect time_left(61m) == "1 hour"
expect time_left(5m) == "5:00"
expect time_left(8500ms) == "0:09"
expect time_left(0s - 2s) == "0:00"

expect headline([]) == "Nobody won the day"
expect headline(["Ann"]) == "Ann wins the day"
expect headline(["Ann", "Bo", "Cy"]) == "Ann, Bo and Cy share the day"
expect headline(["Di", "Ed"], prize: "festival") == "Di and Ed share the festival"
