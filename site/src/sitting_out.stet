// Sitting out, and being dealt in again.
import ../../src/lobby { Lobby }
import ./still_in { StillIn, still_in }

pub view SitOut(id: Str, corner: Lobby) {
  <div class="row sit-out">
    <span class="muted">
      if corner.is_sitting_out {
        {hint(still_in(corner.is_entrant, corner.is_playing))}
      } else {
        "Going to be away?"
      }
    </span>
    <button
      class="small"
      on.click={await Server.lobby.set_sitting_out(id, not corner.is_sitting_out)}
    >
      {if corner.is_sitting_out { "Deal me in" } else { "Sit out" }}
    </button>
  </div>
}

table hint(playing: StillIn) -> Str {
  :festival => "You're still in this festival, and will sit out once it has ended. A stand-in will play your cards on any later days."
  :day      => "You're still in this day, and will sit out once it's over."
  :nothing  => "You'll be left out of new days and festivals."
}
