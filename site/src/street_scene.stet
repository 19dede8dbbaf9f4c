// The picture of the street: the sky, the line of passersby and the ring.
import ../../share/street
import ../../src/board { Board }
import ./diary { LatestTurn }
import ./figure { Figure }
import ./skyline { Skyline }
import ./words

pub view StreetScene(day: Board) {
  live line = day.onlookers.filter(onlooker => onlooker.person.place is :in_line)
  live ring = day.onlookers.filter(onlooker => onlooker.person.place is :in_ring(_))
  live crowd = street.group(@ring.map(onlooker => onlooker.person))

  <div class="street">
    <section class="pavement" aria-label="Passing by">
      <Skyline daylight_gone={F64(day.turns.size) / F64(day.rounds * day.buskers.size)}/>
      <h2>"Passing by"</h2>
      <ul class="line">
        for onlooker in @line {
          <Figure person={onlooker.person} looks={onlooker.number}/>
        }
      </ul>
    </section>
    <section class="square" aria-label="In the ring">
      <h2>
        "In the ring"
        <span class="crowd">
          if @ring.is_empty() {
            "Nobody"
          } else {
            "{words.people(@crowd.people)} with {words.coins(@crowd.coins)}"
          }
        </span>
      </h2>
      <ul class="ring">
        for onlooker in @ring {
          <Figure person={onlooker.person} looks={onlooker.number}/>
        }
      </ul>
      if @ring.is_empty() and day.open_turn is not none {
        <p class="nobody">"An act will draw its fans out of the line."</p>
      }
    </section>
    <LatestTurn day={day}/>
  </div>
}
