// The festivals that a corner has had, and who won them.
import extra/data_table/pagination { Pagination }
import ../../src/standings { Standings }
import ./drawings { TopHat }
import ./standings_table { StandingsTable }
import ./words

const page_size = 5

// `festivals` has the newest first.
pub view PastFestivals(festivals: List<Standings>) {
  var page = 1
  live page_count = festivals.size.ceil_div(page_size)

  <section class="card stack past-festivals">
    <h2>"Past festivals"</h2>
    for festival in festivals[(@page - 1) * page_size..min(@page * page_size, festivals.size)] {
      <h3><small class="muted">"Festival {festival.number} · "</small>{words.outcome(festival)}</h3>
      <StandingsTable standings={festival} label="Standings of festival {festival.number}"/>
    }
    if @page_count > 1 {
      <Pagination
        page={@page}
        page_count={@page_count}
        label="Pages of past festivals"
        on.change={@page = value}
      />
    }
  </section>
}

// Says who won, if the corner's day of this number was the festival's last, and is over.
pub view WinnerBanner(festival: Standings?, day_number: Int) {
  if festival is some(ended)
      and ended.stage is :played_out
      and day_number == ended.first_day + ended.days_begun - 1 {
    <div class="card winner" role="status"><TopHat/><h2>{words.outcome(ended)}</h2></div>
  }
}
