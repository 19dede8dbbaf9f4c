// How a day ended: who won, and where each busker's coins came from.
import fields
import extra/data_table
import ../../share/street
import ../../share/writing { SelfContained }
import ../../src/board { Board, Busker }
import ./drawings { TopHat }
import ./words

// `collected` is what they kept of their own hats, and `shared` is their half of other people's.
data Standing {
  seat: Int,
  place: Int,
  name: SelfContained,
  hats: Int,
  collected: Int,
  shared: Int,
  coins: Int,
}

Standing is fields.Fields

const columns = [
  data_table.column("place", "Place"),
  data_table.column("name", "Busker", cell_class: "wrap"),
  data_table.column("hats", "Hats passed", numeric: true),
  data_table.column("collected", "From own hats", numeric: true),
  data_table.column("shared", "From others' hats", numeric: true),
  data_table.column("coins", "Coins", numeric: true),
]

pub view Results(day: Board, children: view()) {
  live standings = day.buskers.map(busker => standing(day, busker))
  live table = data_table.table(
    @standings,
    row => "{row.seat}",
    columns,
    default_sort: "place",
    is_paged: false,
  )
  live winners = day.buskers.filter(busker => busker.has_won)
  live unpaid = street.coins_in_ring(day.onlookers.map(onlooker => onlooker.person))

  <section class="card stack results whole-names">
    <header class="row">
      <TopHat/>
      <hgroup role="status">
        <h2>{words.headline(@winners.map(busker => busker.name))}</h2>
        <p>
          match @winners.first() {
            some(winner) => "The best takings were {words.coins(winner.coins)}."
            none => "No hat was passed."
          }
          if @unpaid > 0 {
            " The last crowd went home with {words.coins(@unpaid)} in its pockets."
          }
        </p>
      </hgroup>
      <div class="row end">children()</div>
    </header>
    <data_table.Table table={@table} label="Final standings" cards={false}/>
  </section>
}

fn standing(day: Board, busker: Busker) -> Standing {
  var hats = 0, collected = 0, shared = 0
  for turn in day.turns {
    :collected(hat) = turn.outcome else continue
    shares = street.split(hat.crowd.coins)
    if turn.seat == busker.seat {
      hats += 1
      collected += shares.collector
    }

    if (hat.partner else turn.seat) == busker.seat { shared += shares.partner }
  }

  Busker { seat, place, name, coins, .. } = busker
  Standing { seat, place, name, hats, collected, shared, coins }
}
