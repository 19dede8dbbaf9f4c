// A corner between days, where its buskers gather.
import browser
import icons { Icon }
import router
import widgets/dialog
import widgets/toasts
import ../../src/corners
import ../../src/history
import ../../src/lobby { Lobby }
import ./corner_frame { CornerFrame, Screen }
import ./day_settings { DaySettings }
import ./festival_card { FestivalCard }
import ./next_day { BetweenFestivalDays, FollowNewDays, StartDay }
import ./past_days { PastDays }
import ./past_festivals { PastFestivals, WinnerBanner }
import ./still_in { still_in }
import ./takeover { TakeoverBanner }
import ./troupe { Troupe }

view CornerScreen(id: Text) at "/corners/{id}" in CornerFrame {
  live corner = await Server.lobby.show(id)
  live history = await Server.history.show(id)

  <title>"{@corner.name} · Pass the Hat"</title>
  <Screen kind={:corner} class="flow">
    <div class="flow top">
      <header class="row">
        <h1>{@corner.name}</h1>
        <LeaveButton id={id} corner={@corner}/>
      </header>
      <TakeoverBanner id={id} corner={@corner}/>
      <FollowNewDays id={id} corner={@corner}/>
      <WinnerBanner festival={@history.festivals.first()} day_number={@corner.days_started}/>
    </div>
    <div class="stack main-column">
      if @corner.festival is some(festival) {
        <FestivalCard festival={festival} day_number={@corner.days_started}>
          if not @corner.is_day_in_play {
            <BetweenFestivalDays id={id} corner={@corner} festival={festival.standings}/>
          }
        </FestivalCard>
      }
      <section class="card stack">
        <h2>
          {if @corner.festival is none { "The next day" } else { "After the festival" }}
        </h2>
        <DaySettings id={id} corner={@corner}/>
        if not @corner.is_day_in_play and @corner.festival is none {
          <StartDay id={id} corner={@corner}/>
        }
      </section>
      if not @history.festivals.is_empty() { <PastFestivals festivals={@history.festivals}/> }
      if not @history.days.is_empty() { <PastDays id={id} history={@history}/> }
    </div>
    <div class="stack side-column">
      <Troupe id={id} corner={@corner}/>
      <InviteCard id={id} corner={@corner}/>
    </div>
  </Screen>
}

view InviteCard(id: Str, corner: Lobby) {
  <section class="card stack">
    <h2>"Invite your friends"</h2>
    <p class="muted">"Send them the link, or have them type this code on their first screen."</p>
    <div class="row">
      <strong class="invitation-code">{corner.code}</strong>
      <div class="row end">
        <button on.click={await copy_link(corner.code)}>
          <Icon name={icons.link}/>"Copy the link"
        </button>
        if corner.is_host { <NewCodeButton id={id}/> }
      </div>
    </div>
  </section>
}

view NewCodeButton(id: Str) {
  <button
    class="ghost"
    on.click={
      if await dialog.confirm(
        "Replace the corner's code?",
        detail: "The old code and link will stop working. Everyone who is on the corner stays.",
        accept: "Replace the code",
        is_destructive: true,
      ) {
        await Server.corners.replace_code(id)
      }
    }
  >
    <Icon name={icons.refresh_cw}/>
    "New code"
  </button>
}

fn copy_link(code: Str) {
  if await Clipboard.write("{window.location.origin}/join/{code}") {
    toasts.show("The link has been copied.", kind: :success)
  } else {
    toasts.show("This browser wouldn't copy it. Give them the code instead.", kind: :warning)
  }
}

view LeaveButton(id: Str, corner: Lobby) {
  <button
    class="ghost"
    on.click={
      // Others may come or go while the question is open, so the server is told which was asked.
      is_last = corner.people.size == 1
      if await dialog.confirm(
        "Leave {corner.name}?",
        detail: if is_last { deletion_warning } else { leaving_warning(corner) },
        accept: "Leave",
        is_destructive: true,
      ) {
        await Server.corners.leave(id, is_last)
        router.replace("/")
      }
    }
  >
    <Icon name={icons.door_open}/>
    "Leave the corner"
  </button>
}

const deletion_warning =
  "You're the last person here, so the corner and its history will be deleted."

fn leaving_warning(corner: Lobby) -> Str {
  match still_in(corner.is_entrant, corner.is_playing) {
    :festival => "A stand-in will play your cards for your remaining days of the festival. You'll need an invitation to come back."
    :day => "A stand-in will play your cards for the rest of the day. You'll need an invitation to come back."
    :nothing if corner.is_sitting_out => "You'll need an invitation to come back."
    // A day or a festival may start while the request is on its way, and the server doesn't refuse
    // it for that.
    :nothing => "You'll need an invitation to come back. If a day or a festival starts before you've gone, a stand-in will play your cards."
  }
}
