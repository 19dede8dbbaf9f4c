// Whose turn it is, and what this person could do with theirs: their cards and the hat.
import ../../share/street { Act, Passerby }
import ../../share/turn { Move }
import ../../src/board { Board, OpenTurn }
import ../../src/days
import ./countdown { Countdown }
import ./drawings { ActIcon, TopHat }
import ./words

pub fn is_my_turn(day: Board) -> Bool { day.open_turn is some(turn) and day.my_seat == turn.seat }

pub view Moves(id: Str, number: Int, day: Board, turn: OpenTurn, is_sitting_out: Bool) {
  live people = day.onlookers.map(onlooker => onlooker.person)
  live takings = street.coins_in_ring(@people)
  live current = day.buskers[turn.seat]
  live may_move = is_my_turn(day) and not make.running

  action make(move: Move) {
    skip if running

    await Server.days.take_turn(id, number, day.turns.size, move)
  }

  <section class="moves" class.mine={is_my_turn(day)} aria-label="Your move">
    <header>
      <p class="prompt" role="status">{prompt(day, turn, @takings)}</p>
      if not @current.is_house and not @current.is_on_break { <Countdown due={turn.due}/> }
    </header>
    if day.my_seat is none {
      <p class="muted">
        if is_sitting_out {
          "You're sitting out, so you're only watching. You can be dealt in again from the corner."
        } else if day.festival is none {
          "You're watching this day, and will play in the next."
        } else {
          "You're watching this festival, and will play once it has ended."
        }
      </p>
    } else {
      <div class="options">
        for i, act in day.my_cards key i {
          <ActCard
            act={act}
            people={@people}
            disabled={not @may_move}
            on.click={make(:perform(act))}
          />
        }
        <HatButton
          day={day}
          turn={turn}
          takings={@takings}
          disabled={not @may_move or @takings == 0}
          on.click={make(:pass_hat)}
        />
      </div>
    }
  </section>
}

fn prompt(day: Board, turn: OpenTurn, takings: Int) -> Text {
  if not is_my_turn(day) { return "It's {day.buskers[turn.seat].name}'s turn." }
  if day.turns.size + 1 == day.rounds * day.buskers.size {
    return "You have the last turn. Anyone left in the ring goes home without paying."
  }

  if takings == 0 {
    "Your turn. Play an act to draw a crowd."
  } else {
    "Your turn. Play an act, or pass the hat."
  }
}

// A card says what it would do to the ring as things stand.
view ActCard(act: Act, people: [Passerby], ...button) {
  effect = street.effect_of(act, people)

  <button class="plain act-card act-{act.name}" ...>
    <span class="art"><ActIcon act={act}/></span>
    <strong>{act.label}</strong>
    <span class="forecast">
      <span class="draws" class.none={effect.drawn.people == 0}>
        if effect.drawn.people == 0 {
          "Draws nobody"
        } else {
          "Draws {effect.drawn.people}: +{words.coins(effect.drawn.coins)}"
        }
      </span>
      if effect.bored.people > 0 {
        <span class="loses">"Loses {effect.bored.people}: −{words.coins(effect.bored.coins)}"</span>
      }
    </span>
  </button>
}

// On someone else's turn, this shows how their hat would be split.
view HatButton(day: Board, turn: OpenTurn, takings: Int, ...button) {
  shares = street.split(takings)

  <button class="plain hat" ...>
    <span class="art"><TopHat/></span>
    <strong>"Pass the hat"</strong>
    <span class="forecast">
      if takings == 0 {
        <span class="none">"Nobody to pay"</span>
      } else {
        <span>"{shares.collector} for {name_or_you(day, turn.seat)}"</span>
        <span>"{shares.partner} for {name_or_you(day, turn.partner else turn.seat)}"</span>
      }
    </span>
  </button>
}

fn name_or_you(day: Board, seat: Int) -> Text {
  if day.my_seat == seat { "you" } else { day.buskers[seat].name }
}
