// Sitting out, and being dealt in again.
import ../../src/lobby { Lobby }
import ./next_day { is_in_festival }

pub view SitOut(id: Str, corner: Lobby) {
  <div class="row sit-out">
    <span class="muted">
      {hint(corner.is_sitting_out, is_in_festival(corner), corner.is_playing)}
    </span>
    <button
      class="small"
      on.click={await Server.lobby.set_sitting_out(id, not corner.is_sitting_out)}
    >
      {if corner.is_sitting_out { "Deal me in" } else { "Sit out" }}
    </button>
  </div>
}

table hint(is_sitting_out: Bool, is_entrant: Bool, is_playing: Bool) -> Str {
  false | _     | _     => "Going to be away?"
  true  | true  | _     => "You're still in this festival, and will sit out once it has ended. A stand-in will play your cards on any later days."
  true  | false | true  => "You're still in this day, and will sit out once it's over."
  true  | false | false => "You'll be left out of new days and festivals."
}
