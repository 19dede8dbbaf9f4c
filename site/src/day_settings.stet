// The length and the pace of the next day. The host's choices are saved as they're made, and
// everyone else watches them change.
import ../../share/corner { DayLength, Pace }
import ../../src/lobby { Lobby }

pub view DaySettings(id: Str, corner: Lobby) {
  live length = Server.lobby.set_length.pending_for(id)?.length else corner.length
  live pace = Server.lobby.set_pace.pending_for(id)?.pace else corner.pace

  <fieldset class="choices" disabled={not corner.is_host}>
    <legend>"Length of the day"</legend>
    for choice in DayLength.all {
      <Choice
        name="length"
        label={choice.label}
        checked={choice == @length}
        on.change={Server.lobby.set_length(id, choice)}
      >
        <small>"{choice.rounds} rounds"</small>
      </Choice>
    }
  </fieldset>
  <fieldset class="choices" disabled={not corner.is_host}>
    <legend>"Time for each turn"</legend>
    for choice in Pace.all {
      <Choice
        name="pace"
        label={choice.label}
        checked={choice == @pace}
        on.change={Server.lobby.set_pace(id, choice)}
      >
        <small>{hint(choice)}</small>
      </Choice>
    }
  </fieldset>
}

table hint(pace: Pace) -> Str {
  :brisk   => "Quick wits"
  :easy    => "Time to chat"
  :by_post => "Drop in when you can"
}

view Choice(label: Str, children: view(), ...input) {
  <label class="choice">
    <input type="radio" aria-label={label} .../>
    <strong>{label}</strong>
    children()
  </label>
}
