// Starting a day or a festival, and getting everyone to it.
import router
import widgets/dialog
import ../../share/corner { too_few_buskers }
import ../../src/days
import ../../src/festivals
import ../../src/lobby { Lobby }
import ../../src/standings { Standings }
import ./words

pub view StartDay(id: Str, corner: Lobby) {
  live buskers = corner.line_up_size

  if @buskers < 2 {
    <p class="alert">
      {too_few_buskers("day", corner.people.any(person => person.is_sitting_out))}
    </p>
  } else if @buskers == 2 {
    <p class="alert">
      "With two buskers, you share every hat and only the odd coins count. It's a better game with three."
    </p>
  }
  if corner.is_host {
    <div class="row">
      <button class="primary" disabled={@buskers < 2} on.click={_ = await Server.days.start(id)}>
        "Start the day"
      </button>
      <button disabled={@buskers < 2} on.click={_ = await Server.festivals.start(id)}>
        "Start a festival"
      </button>
    </div>
    <small class="muted">
      "A festival has one day for each busker who isn't sitting out, so that everyone has every seat, and the most coins in all wins."
    </small>
  } else {
    <WaitingForHost corner={corner} day="the day"/>
  }
}

view WaitingForHost(corner: Lobby, day: Str) {
  host = corner.people.first_where(person => person.is_host) else return

  <p class="muted">"Waiting for {host.name} to start {day}."</p>
}

pub view BetweenFestivalDays(id: Str, corner: Lobby, festival: Standings) {
  if corner.is_host {
    <div class="row">
      <StartFestivalDay id={id} festival={festival}/>
      <CallOffButton id={id} number={festival.number}/>
    </div>
  } else {
    <WaitingForHost corner={corner} day="day {festival.days_begun + 1}"/>
  }
}

pub view StartFestivalDay(id: Str, festival: Standings) {
  <button
    class="primary"
    on.click={await Server.festivals.start_day(id, festival.first_day + festival.days_begun)}
  >
    "Start day {festival.days_begun + 1} of {festival.entrants.size}"
  </button>
}

view CallOffButton(id: Str, number: Int) {
  <button
    class="ghost"
    on.click={
      asked_about = number  // Another may have started by the time that it's answered.
      if await dialog.confirm(
        "Call off the festival?",
        detail: "It will have no winner, and can't be carried on. Its finished days still count in the league.",
        accept: "Call it off",
        is_destructive: true,
      ) {
        await Server.festivals.call_off(id, asked_about)
      }
    }
  >
    "Call off the festival"
  </button>
}

// Goes to a day that starts while this is shown, and offers one that had started already.
pub view FollowNewDays(id: Str, corner: Lobby, shown_day: Int? = none) {
  var known_days = corner.days_started
  live latest = corner.days_started

  task follow {
    run while @latest > @known_days

    router.push("/corners/{id}/days/{@latest}")
    @known_days = @latest
  }

  if corner.is_day_in_play and shown_day != @latest {
    <div class="card day-banner">
      <strong>"{words.day_title(@latest, corner.festival)} is under way."</strong>
      <a class="button primary" href="/corners/{id}/days/{@latest}">"Go to the street"</a>
    </div>
  }
}
