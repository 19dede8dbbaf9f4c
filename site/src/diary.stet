// What has happened so far today, with the latest turn first.
import ../../share/turn { Turn }
import ../../src/board { Board }
import ./drawings { ActIcon, TopHat }
import ./words

pub view Diary(day: Board) {
  <section class="card" aria-label="The day so far">
    <h2>"The day so far"</h2>
    if day.turns.is_empty() { <p class="muted">"The street is just waking up."</p> }
    <ol class="diary" tabindex="0">
      for number, turn in reverse day.turns key number {
        <li><Entry day={day} turn={turn}/></li>
      }
    </ol>
  </section>
}

// The latest turn, as a caption under the street. A screen reader says it when it changes.
pub view LatestTurn(day: Board) {
  <div class="latest" role="status">
    if day.turns.last() is some(turn) {
      <div key={day.turns.size} class="caption" class.takings={turn.outcome is :collected(_)}>
        <Entry day={day} turn={turn}/>
      </div>
    }
  </div>
}

view Entry(day: Board, turn: Turn) {
  match turn.outcome {
    :performed(act, _) => <span class="sign act-{act.name}"><ActIcon act={act}/></span>
    :collected(_) => <span class="sign"><TopHat/></span>
  }
  <p>{words.recount(turn, day.buskers.map(busker => busker.name))}</p>
}
