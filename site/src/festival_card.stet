// A festival as it stands, with each day's order of play.
import ../../src/standings { Program }
import ./standings_table { StandingsTable }
import ./words

// `day_number` is the corner's number for the day that it's shown beside.
pub view FestivalCard(festival: Program, day_number: Int, children: view() = view() {}) {
  <section class="card stack festival">
    <hgroup>
      <h2>"Festival · {words.day_title(day_number, festival)}"</h2>
      <p>
        if festival.standings.stage is :under_way {
          "Each day has {festival.length.rounds} rounds, and {festival.pace.label.lower_ascii()} for each turn."
        } else {
          {words.outcome(festival.standings)}
        }
      </p>
    </hgroup>
    children()
    <StandingsTable standings={festival.standings} label="The festival's standings"/>
    <small class="muted">
      "Places go by total coins, and then by days won, which are in gold."
    </small>
    <h3>"Each day's order of play"</h3>
    <dl class="orders">
      for day, order in festival.orders key day {
        <div aria-current={if festival.standings.first_day + day == day_number { "true" }}>
          <dt>"Day {day + 1}"</dt>
          <dd>{order.join(" → ")}</dd>
        </div>
      }
    </dl>
  </section>
}
