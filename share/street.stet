// The passersby, and what an act or a hat does to each of them. The server plays by these rules,
// and the page uses them to show what a card would do.

pub table Act | label: Str {
  juggling    | "Juggling"
  music       | "Music"
  magic       | "Magic"
}

pub type Purse = Int where 1 <= it <= 9
pub type Times = Int where 0 <= it <= 2

// How often someone in the ring has seen each act.
pub data Watched { juggling: Times = 0, music: Times = 0, magic: Times = 0 }

pub fn Watched.times(self, act: Act) -> Times {
  match act {
    :juggling => @juggling
    :music => @music
    :magic => @magic
  }
}

// Returns none if they've already seen `act` twice.
fn Watched.with_another(self, act: Act) -> Watched? {
  times = try Times.of(@times(act) + 1)
  match act {
    :juggling => Watched { ..self, juggling: times }
    :music => Watched { ..self, music: times }
    :magic => Watched { ..self, magic: times }
  }
}

// People only move forward: from the line to the ring, and then away, either bored or having paid.
pub type Place = in_line | in_ring(Watched) | bored | paid

pub data Passerby { favorite: Act, purse: Purse, place: Place = :in_line }

pub fn Passerby.is_drawn_by(self, act: Act) -> Bool { @place is :in_line and @favorite == act }

pub fn Passerby.is_bored_by(self, act: Act) -> Bool {
  @place is :in_ring(watched) and watched.times(act) == 2
}

pub fn Passerby.after_act(self, act: Act) -> Passerby {
  claim result.favorite == @favorite and result.purse == @purse
  claim match @place {
    // A fan steps in, and has then seen this act once. Anyone else stays in line.
    :in_line => if @favorite == act {
      result.place is :in_ring(now)
        and every other: Act { now.times(other) == one_if(other == act) }
    } else {
      result.place is :in_line
    }
    // Whoever has seen it twice leaves. The rest have seen it once more.
    :in_ring(was) => if was.times(act) == 2 {
      result.place is :bored
    } else {
      result.place is :in_ring(now)
        and every other: Act { now.times(other) == was.times(other) + one_if(other == act) }
    }
    :bored | :paid => result.place == @place
  }

  watched = match @place {
    :in_ring(so_far) => so_far
    :in_line if @favorite == act => Watched {}
    else => return self
  }

  Passerby {
    ..self,
    place: if watched.with_another(act) is some(now) { :in_ring(now) } else { :bored },
  }
}

spec fn one_if(is_true: Bool) -> Int {
  if is_true { 1 } else { 0 }
}

pub fn Passerby.after_hat(self) -> Passerby {
  claim result.favorite == @favorite and result.purse == @purse
  claim if @place is :in_ring(_) { result.place is :paid } else { result.place == @place }

  if @place is :in_ring(_) { Passerby { ..self, place: :paid } } else { self }
}

// What a hat would take from these people.
pub fn coins_in_ring(people: [Passerby]) -> Int {
  people.sum(person => if person.place is :in_ring(_) { Int(person.purse) } else { 0 })
}

// Some people, and what they have between them.
pub data Group { people: Int = 0, coins: Int = 0 }

// What an act does to the ring.
pub data Effect { drawn: Group, bored: Group }

pub fn effect_of(act: Act, people: [Passerby]) -> Effect {
  // It counts just those whom the act really moves.
  claim result.drawn.people == people.count(person => steps_in(person, act))
  claim result.bored.people == people.count(person => walks_off(person, act))
  claim result.drawn.coins == people.sum(person => one_if(steps_in(person, act)) * person.purse)
  claim result.bored.coins == people.sum(person => one_if(walks_off(person, act)) * person.purse)

  Effect {
    drawn: group(people.filter(person => person.is_drawn_by(act))),
    bored: group(people.filter(person => person.is_bored_by(act))),
  }
}

spec fn steps_in(person: Passerby, act: Act) -> Bool {
  person.place is not :in_ring(_) and person.after_act(act).place is :in_ring(_)
}

spec fn walks_off(person: Passerby, act: Act) -> Bool {
  person.place is :in_ring(_) and person.after_act(act).place is not :in_ring(_)
}

pub fn group(people: [Passerby]) -> Group {
  Group { people: people.size, coins: people.sum(person => Int(person.purse)) }
}

pub fn Effect.gain(self) -> Int { @drawn.coins - @bored.coins }

pub data Split { collector: Int, partner: Int }

pub fn split(takings: Int) -> Split {
  require takings >= 0
  claim result.collector + result.partner == takings
  claim result.collector - result.partner == takings % 2

  Split { collector: takings - takings / 2, partner: takings / 2 }
}
