// The day's buskers, in their order of play, with what each has earned.
import ../../src/board { Board, Busker }
import ./initials { Initials }

pub view Buskers(day: Board) {
  <section class="card order-of-play" aria-label="Buskers">
    <h2>"Order of play"</h2>
    <ol class.final={day.open_turn is none}>
      for busker in day.buskers {
        <li class="busker" aria-current={if day.open_turn?.seat == busker.seat { "true" }}>
          <Initials name={busker.name}/>
          <div>
            <strong>
              {busker.name} if day.my_seat == busker.seat { " (you)" }
            </strong>
            <small class="muted">{situation(day, busker).join(" · ")}</small>
          </div>
          <span class="coin" key={busker.coins}>"{busker.coins}"</span>
          <span class="sr-only">"coins"</span>
        </li>
      }
    </ol>
  </section>
}

fn situation(day: Board, busker: Busker) -> List<Text> {
  turn = day.open_turn else return []
  has_crowd = day.onlookers.any(onlooker => onlooker.person.place is :in_ring(_))
  var notes = List<Text>()
  if turn.seat == busker.seat { notes.push("Playing now") }
  if turn.partner == busker.seat and has_crowd { notes.push("Would get half") }
  if busker.has_left {
    notes.push("Has left")
  } else if busker.is_on_break {
    notes.push("On a break")
  }

  notes
}
