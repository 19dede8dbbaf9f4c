// A festival's standings: each entrant's place, their coins for each day, and their total.
import fields
import extra/data_table
import ../../share/writing { SelfContained }
import ../../src/standings { Standings }

data Row { at: Int, place: Int, name: SelfContained, total: Int }

Row is fields.Fields

pub view StandingsTable(standings: Standings, label: Str) {
  live rows = List.filled_by(standings.entrants.size, at => {
    entrant = standings.entrants[at]
    Row { at, place: entrant.place, name: entrant.name, total: entrant.total }
  })

  live table =
    data_table.table(@rows.sorted_by(row => row.place), row => "{row.at}", columns(standings))

  <data_table.Table table={@table} label={label} cards={false} class="standings whole-names">
    view cell(row, field) {
      entrant = standings.entrants.get(row.at) else return
      if field.to_int() is some(day) {
        match entrant.days.get(day) {
          some(takings) if takings.has_won => <span class="coin">
            "{takings.coins}"<span class="sr-only">" (won)"</span>
          </span>
          some(takings) => "{takings.coins}"
          none => <span class="muted">"–"</span>
        }
      } else {
        "{@table.cell_text(row, field)}"
        if field == "name" and entrant.has_left { <small class="muted">" Has left"</small> }
      }
    }
  </data_table.Table>
}

// One that was called off has only the days that were played.
fn columns(standings: Standings) -> List<data_table.Column> {
  days = if standings.stage is :called_off { standings.days_begun } else { standings.entrants.size }
  [
    data_table.column("place", "Place", sortable: false),
    data_table.column("name", "Busker", sortable: false, cell_class: "wrap"),
  ]
    + List.filled_by(
      days,
      day => data_table.column("{day}", "Day {day + 1}", numeric: true, has_data: false),
    )
    + [data_table.column("total", "Total", sortable: false, numeric: true)]
}
