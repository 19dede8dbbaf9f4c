// A festival: a run of days, one for each entrant, in which everyone has every seat.
import ../share/corner { DayLength, Pace }
import ./day { Player }
import ./game { Seats }

// No other day can start while it's under way, so its days are the corner's days from `first_day`
// on. `entrants` are in the order that they were drawn in, which settles every day's order of play.
pub data Festival {
  entrants: List<Player>,
  length: DayLength,
  pace: Pace,
  first_day: Int,
  called_off_after: Int? = none,  // the number of the day
} where 2 <= entrants.size <= 6

pub fn Festival.last_day(self) -> Int { @called_off_after else (@first_day + @entrants.size - 1) }

// The order of play on one of its days, which are counted from 0.
pub fn Festival.order(self, day: Int) -> List<Player> {
  require 0 <= day < @entrants.size
  claim result.size == @entrants.size
  claim every entrant in @entrants { result.has(entrant) }
  claim every player in result { @entrants.has(player) }
  claim every place, player in result {
    player == @entrants[entrant_at(Seats(@entrants.size), day, place)]
  }

  List.filled_by(@entrants.size, place => @entrants[entrant_at(Seats(@entrants.size), day, place)])
}

// The first day zigzags through the entrants, as in 0, 1, 5, 2, 4, 3, and each later day adds one
// to every number. So two neighbors only meet again where the zigzag takes a step of the same size.
// Changing this would change the orders of the festivals that are saved.
fn entrant_at(size: Seats, day: Int, place: Int) -> Int {
  require 0 <= day < size and 0 <= place < size
  claim 0 <= result < size

  on_first_day = if place % 2 == 1 { (place + 1) / 2 } else { size - place / 2 }
  (on_first_day + day) % size
}

// Each day has every entrant once, and each entrant has every place once.
pub proof fn everyone_has_every_place_once(size: Seats, entrant: Int, day: Int, place: Int) {
  require 0 <= entrant < size and 0 <= day < size and 0 <= place < size
  claim count_to(size, other => entrant_at(size, day, other) == entrant) == 1
  claim count_to(size, other => entrant_at(size, other, place) == entrant) == 1
}

// With four or more, nobody comes straight after the same busker on more than two days.
pub proof fn neighbors_meet_twice_at_most(size: Seats, first: Int, second: Int) {
  require size >= 4
  claim count_to(size, day => comes_after(size, day, first, second)) <= 2
}

// The first seat counts as after the last.
spec fn comes_after(size: Seats, day: Int, first: Int, second: Int) -> Bool {
  0 <= day < size and any place in 0..size {
    entrant_at(size, day, place) == first and entrant_at(size, day, (place + 1) % size) == second
  }
}

// How many of the numbers below `size` pass.
spec fn count_to(size: Seats, passes: fn(Int) -> Bool) -> Int {
  [0, 1, 2, 3, 4, 5].count(number => number < size and passes(number))
}
