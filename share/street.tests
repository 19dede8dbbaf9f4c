fn after(acts: [Act], favorite: Act) -> Place {
  var person = Passerby { favorite, purse: 3 }
  for act in acts { person = person.after_act(act) }
  person.place
}

test "only a fan steps out of the line, and acts don't count until they have" {
  expect after([:music, :music, :juggling], favorite: :magic) == :in_line
  expect after([:music, :music, :magic], favorite: :magic) == :in_ring(Watched { magic: 1 })
}

test "someone stays for an act's second showing and leaves at its third, even their favorite" {
  expect after([:magic, :magic], favorite: :magic) == :in_ring(Watched { magic: 2 })
  expect after([:magic, :magic, :magic], favorite: :magic) == :bored
  expect after([:magic, :music, :juggling, :music], favorite: :magic)
    == :in_ring(Watched { magic: 1, music: 2, juggling: 1 })
  expect after([:magic, :music, :juggling, :music, :music], favorite: :magic) == :bored
}

test "someone who has left isn't drawn back" {
  expect after([:magic, :magic, :magic, :magic], favorite: :magic) == :bored
}

test "a card's forecast is what then happens to the ring" (people: List<Passerby>, act: Act) {
  then = people.map(person => person.after_act(act))
  expect coins_in_ring(then) == coins_in_ring(people) + effect_of(act, people).gain()
}

expect split(8) == Split { collector: 4, partner: 4 }
expect split(9) == Split { collector: 5, partner: 4 }
expect split(1) == Split { collector: 1, partner: 0 }
