// Starting a day, and getting everyone to it.
import router
import ../../src/days
import ../../src/lobby { Lobby }

pub view StartDay(id: Str, corner: Lobby) {
  live buskers = corner.people.size + corner.house.size

  if @buskers == 1 {
    <p class="alert">"A day needs two buskers. Invite a friend, or add a house busker."</p>
  } else if @buskers == 2 {
    <p class="alert">
      "With two buskers, you share every hat and only the odd coins count. It's a better game with three."
    </p>
  }
  if corner.is_host {
    <button class="primary" disabled={@buskers < 2} on.click={_ = await Server.days.start(id)}>
      "Start the day"
    </button>
  } else {
    host = corner.people.first_where(person => person.is_host) else return
    <p class="muted">"Waiting for {host.name} to start the day."</p>
  }
}

// Goes to a day that starts while this is shown, and offers one that had started already.
pub view FollowNewDays(id: Str, corner: Lobby, shown_day: Int? = none) {
  var known_days = corner.days_started
  live latest = corner.days_started

  task follow {
    run while @latest > @known_days

    router.push("/corners/{id}/days/{@latest}")
    @known_days = @latest
  }

  if corner.is_day_in_play and shown_day != @latest {
    <div class="card day-banner">
      <strong>"Day {@latest} is under way."</strong>
      <a class="button primary" href="/corners/{id}/days/{@latest}">"Go to the street"</a>
    </div>
  }
}
