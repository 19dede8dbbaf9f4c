// A day on the street, where the game is played.
import icons { Icon }
import ../../src/board { Board }
import ../../src/days
import ../../src/lobby
import ../../src/stand_in
import ./buskers { Buskers }
import ./diary { Diary }
import ./layout { Shell }
import ./moves { Moves, is_my_turn }
import ./next_day { FollowNewDays }
import ./patter_box { PatterBox }
import ./results { Results }
import ./street_scene { StreetScene }

view DayScreen(id: Text, number: Int) at "/corners/{id}/days/{number}" in Shell {
  live corner = await Server.lobby.show(id)
  live day = await Server.board.show(id, number)

  // This is none for someone who is only watching, and once the day is over.
  live me =
    @day.buskers.first_where(busker => @day.my_seat == busker.seat and @day.open_turn is not none)

  <title>"{if is_my_turn(@day) { "Your turn · " } else { "" }}{@corner.name} · Pass the Hat"</title>
  <main class="day">
    <header class="row">
      <a class="button ghost icon" href="/corners/{id}" aria-label="Back to the corner">
        <Icon name={icons.arrow_left}/>
      </a>
      <h1>{@corner.name}</h1>
      <p class="muted progress">"Day {number} · {progress(@day)}"</p>
      if @me is some(me) and not me.is_on_break {
        <button class="ghost end" on.click={await Server.stand_in.set_on_break(id, number, true)}>
          <Icon name={icons.coffee}/>"Take a break"
        </button>
      }
    </header>
    if @me?.is_on_break == true {
      <div class="card day-banner">
        <p>"You're on a break. A stand-in plays your cards, but never passes your hat."</p>
        <button class="primary" on.click={await Server.stand_in.set_on_break(id, number, false)}>
          "I'm back"
        </button>
      </div>
    }
    <FollowNewDays id={id} corner={@corner} shown_day={number}/>
    <div class="day-layout">
      <div class="pitch">
        if @day.open_turn is none {
          <Results day={@day}>
            <a class="button" href="/corners/{id}">"To the corner"</a>
            if @corner.is_host and not @corner.is_day_in_play {
              <button class="primary" on.click={_ = await Server.days.start(id)}>
                "Play another day"
              </button>
            }
          </Results>
        }
        <StreetScene day={@day}/>
        if @day.open_turn is some(turn) {
          <Moves id={id} number={number} day={@day} turn={turn}/>
        }
      </div>
      <aside>
        <Buskers day={@day}/>
        <Diary day={@day}/>
        <PatterBox id={id}/>
      </aside>
    </div>
  </main>
}

fn progress(day: Board) -> Text {
  if day.open_turn is none {
    "Sunset"
  } else {
    "Round {day.turns.size / day.buskers.size + 1} of {day.rounds}"
  }
}
