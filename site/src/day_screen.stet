// A day on the street, where the game is played.
import icons { Icon }
import ../../src/board { Board }
import ../../src/days
import ../../src/lobby { Lobby }
import ../../src/stand_in
import ./buskers { Buskers }
import ./corner_frame { CornerFrame, Screen }
import ./diary { Diary }
import ./festival_card { FestivalCard }
import ./moves { Moves, is_my_turn }
import ./next_day { FollowNewDays, StartFestivalDay }
import ./past_festivals { WinnerBanner }
import ./results { Results }
import ./street_scene { StreetScene }
import ./takeover { TakeoverBanner }
import ./words

view DayScreen(id: Text, number: Int) at "/corners/{id}/days/{number}" in CornerFrame {
  live corner = await Server.lobby.show(id)
  live day = await Server.board.show(id, number)

  // This is none for someone who is only watching, and once the day is over.
  live me =
    @day.buskers.first_where(busker => @day.my_seat == busker.seat and @day.open_turn is not none)

  <title>"{if is_my_turn(@day) { "Your turn · " } else { "" }}{@corner.name} · Pass the Hat"</title>
  <Screen kind={:day} class.in-play={@day.open_turn is not none}>
    <div class="top">
      <header class="row">
        <a class="button ghost icon" href="/corners/{id}" aria-label="Back to the corner">
          <Icon name={icons.arrow_left}/>
        </a>
        <hgroup>
          <h1>{@corner.name}</h1>
          <p>"{words.day_title(number, @day.festival)} · {progress(@day)}"</p>
        </hgroup>
        if @me?.is_on_break == false {
          <BreakButton on.click={await Server.stand_in.set_on_break(id, number, true)}/>
        }
      </header>
      <FollowNewDays id={id} corner={@corner} shown_day={number}/>
      <WinnerBanner festival={@day.festival?.standings} day_number={number}/>
    </div>
    <div class="main-column">
      for card in main_cards(@day) key card {
        match card {
          :results => <Results day={@day}><WhatNext id={id} corner={@corner}/></Results>
          :street => <StreetScene day={@day}/>
          :moves => if @day.open_turn is some(turn) {
            <Moves
              id={id}
              number={number}
              day={@day}
              turn={turn}
              is_sitting_out={@corner.is_sitting_out}
            />
          }
          :festival_above | :festival_below => if @day.festival is some(festival) {
            <FestivalCard festival={festival} day_number={number}/>
          }
        }
      }
    </div>
    <aside class="side-column">
      if @me?.is_on_break == true {
        <BreakBanner on.click={await Server.stand_in.set_on_break(id, number, false)}/>
      }
      <TakeoverBanner id={id} corner={@corner}/>
      <Buskers day={@day}/>
      <Diary day={@day}/>
    </aside>
  </Screen>
}

// The festival has a case for each side of the street. With one, the page would move the street
// past it at sunset, and a browser may then start the street's animations again.
type Card = results | festival_above | street | moves | festival_below

fn main_cards(day: Board) -> List<Card> {
  if day.open_turn is none {
    [:results, :festival_above, :street]
  } else {
    [:street, :moves, :festival_below]
  }
}

view WhatNext(id: Str, corner: Lobby) {
  <a class="button" href="/corners/{id}">"To the corner"</a>
  if corner.is_host and not corner.is_day_in_play {
    if corner.festival is some(festival) {
      <StartFestivalDay id={id} festival={festival.standings}/>
    } else {
      <button class="primary" on.click={_ = await Server.days.start(id)}>"Play another day"</button>
    }
  }
}

view BreakButton(...button) {
  <button class="ghost end" aria-label="Take a break" ...>
    <Icon name={icons.coffee}/>
    <span class="wide-only">"Take a break"</span>
  </button>
}

view BreakBanner(...button) {
  <div class="card day-banner">
    <p>"You're on a break. A stand-in plays your cards, but never passes your hat."</p>
    <button class="primary" ...>"I'm back"</button>
  </div>
}

fn progress(day: Board) -> Text {
  if day.open_turn is none {
    "Sunset"
  } else {
    "Round {day.turns.size / day.buskers.size + 1} of {day.rounds}"
  }
}
