// What a person is still playing in, which goes on with them in it if they sit out or leave.

pub type StillIn = nothing | day | festival

// A Lobby and a ListedCorner both have these two facts. A festival outlasts its day, so it's the
// one to speak of.
pub fn still_in(is_entrant: Bool, is_playing: Bool) -> StillIn {
  if is_entrant { return :festival }
  if is_playing { :day } else { :nothing }
}

expect still_in(is_entrant: true, is_playing: each(true, false)) is :festival
expect still_in(is_entrant: false, is_playing: true) is :day
expect still_in(is_entrant: false, is_playing: false) is :nothing
