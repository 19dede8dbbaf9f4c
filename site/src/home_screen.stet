// The first screen: the corners that someone is on, and the ways to another.
import router
import ../../src/corners { ListedCorner }
import ./layout { Field, Shell }
import ./promenade { Promenade }
import ./still_in { StillIn, still_in }
import ./takeover { TakeoverNotice }

view HomeScreen() at "/" in Shell {
  live mine = await Server.corners.mine()

  <main class="flow">
    <Promenade/>
    <h1>"Your corners"</h1>
    if @mine.is_empty() {
      <p class="empty">
        "You aren't on a corner yet. Open one, and invite your friends or play against the house."
      </p>
    } else {
      <ul class="corner-cards">
        for corner in @mine { <CornerCard corner={corner}/> }
      </ul>
    }
    <div class="columns">
      <form class="card" on.submit={go_to(await Server.corners.open(form))}>
        <h2>"Host a game"</h2>
        <Field
          label="Name your corner"
          name="name"
          placeholder="Market Square"
          required
          autocomplete="off"
        />
        <button class="primary">"Open a corner"</button>
      </form>
      <form class="card" on.submit={go_to(await Server.corners.join(form))}>
        <h2>"Join your friends"</h2>
        <Field
          label="Their corner's code"
          name="code"
          required
          autocomplete="off"
          autocapitalize="characters"
        />
        <button>"Join a corner"</button>
      </form>
    </div>
  </main>
}

fn go_to(corner_id: Str) { router.push("/corners/{corner_id}") }

view CornerCard(corner: ListedCorner) {
  address: Href = if corner.activity is :between_days {
    "/corners/{corner.id}"
  } else {
    "/corners/{corner.id}/days/{corner.days_started}"
  }

  <li>
    <a
      class="card corner-card"
      href={address}
      aria-label={corner.name}
      aria-describedby={if corner.takeover is not none { "takeover-{corner.id}" }}
    >
      <h3>{corner.name}</h3>
      <p class="muted">{corner.buskers.join(", ")}</p>
      match corner.activity {
        :your_turn => <span class="badge primary">"Your turn"</span>
        :others_turn => <span class="badge warning">"Day {corner.days_started} is under way"</span>
        :between_days if corner.days_started == 0 => <span class="badge">"Gathering"</span>
        :between_days => <span class="badge">
          "{corner.days_started.with_noun("day", "days")} played"
        </span>
      }
      if corner.is_sitting_out and corner.activity is not :your_turn {
        <span class="badge">
          {sitting_out_label(still_in(corner.is_entrant, corner.is_playing))}
        </span>
      }
      if corner.takeover is some(request) {
        <TakeoverNotice request={request} id="takeover-{corner.id}" class="alert warning takeover"/>
      }
    </a>
  </li>
}

table sitting_out_label(playing: StillIn) -> Str {
  :festival => "Sitting out after this festival"
  :day      => "Sitting out after this day"
  :nothing  => "You're sitting out"
}
