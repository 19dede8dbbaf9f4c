// A corner's league table, and the days that went into it.
import extra/data_table
import widgets/relative_time { RelativeTime }
import ../../src/history { History }

const record_columns = [
  data_table.column("name", "Busker", cell_class: "wrap"),
  data_table.column("days", "Days played", numeric: true),
  data_table.column("wins", "Days won", numeric: true),
  data_table.column("coins", "Coins in all", numeric: true),
  data_table.column("festivals_won", "Festivals won", numeric: true),
]

const day_columns = [
  data_table.column("number", "Day", width: 90),
  data_table.column("winners", "Won by", cell_class: "wrap"),
  data_table.column("coins", "Best takings", numeric: true),
  data_table.column("ended", "Ended"),
]

pub view PastDays(id: Str, history: History) {
  live records =
    data_table.table(history.records, record => record.id, record_columns, is_paged: false)
  live days = data_table.table(history.days, day => "{day.number}", day_columns)

  <section class="card stack league whole-names">
    <h2>"Top of the bill"</h2>
    <data_table.Table table={@records} label="Top of the bill" cards={false}/>
  </section>
  <section class="card stack past-days whole-names">
    <h2>"Past days"</h2>
    <data_table.Table table={@days} label="Past days">
      view cell(day, field) {
        match field {
          "number" => <a class="row-link" href="/corners/{id}/days/{day.number}">
            "Day {day.number}"
          </a>
          "ended" => <RelativeTime at={day.ended} is_past={true}/>
          else => "{@days.cell_text(day, field)}"
        }
      }
    </data_table.Table>
    if @days.page_count > 1 { <data_table.Footer table={@days}/> }
  </section>
}
