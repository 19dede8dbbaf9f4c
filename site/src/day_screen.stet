// A day on the street, where the game is played.
import icons { Icon }
import ../../src/board { Board }
import ../../src/lobby
import ./buskers { Buskers }
import ./layout { Shell }
import ./moves { Moves, is_my_turn }
import ./next_day { FollowNewDays }
import ./street_scene { StreetScene }

view DayScreen(id: Text, number: Int) at "/corners/{id}/days/{number}" in Shell {
  live corner = await Server.lobby.show(id)
  live day = await Server.board.show(id, number)

  <title>"{if is_my_turn(@day) { "Your turn · " } else { "" }}{@corner.name} · Pass the Hat"</title>
  <main class="day">
    <header class="row">
      <a class="button ghost icon" href="/corners/{id}" aria-label="Back to the corner">
        <Icon name={icons.arrow_left}/>
      </a>
      <h1>{@corner.name}</h1>
      <p class="muted progress">"Day {number} · {progress(@day)}"</p>
    </header>
    <FollowNewDays id={id} corner={@corner} shown_day={number}/>
    <div class="day-layout">
      <div class="pitch">
        <StreetScene day={@day}/>
        if @day.open_turn is some(turn) {
          <Moves id={id} number={number} day={@day} turn={turn}/>
        }
      </div>
      <aside>
        <Buskers day={@day}/>
      </aside>
    </div>
  </main>
}

fn progress(day: Board) -> Text {
  if day.open_turn is none {
    "Sunset"
  } else {
    "Round {day.turns.size / day.buskers.size + 1} of {day.rounds}"
  }
}
