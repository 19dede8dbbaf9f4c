// Whether everyone has every place once and, with four or more, comes straight after the same
// busker on two days at most. It's written from NOTES.md, and knows only names.
pub fn are_fair(orders: [List<Text>]) -> Bool {
  (names, size) = (orders[0].sorted(), orders[0].size)
  var neighbors = List<(Text, Text)>()
  for order in orders {
    for place, name in order { neighbors.push((name, order[(place + 1) % size])) }
  }

  Set.of(names).size == size
    and orders.all(order => order.sorted() == names)
    and List
      .filled_by(size, place => orders.map(order => copy order[place]).sorted())
      .all(in_one_place => in_one_place == names)
    and (size < 4 or neighbors.all(pair => neighbors.count(other => other == pair) <= 2))
}

fn orders_of(names: [Str]) -> List<List<Text>> {
  entrants = names.map(name => Player.person(name))
  festival = Festival { entrants, length: :morning, pace: :easy, first_day: 1 }
  List.filled_by(names.size, day => festival.order(day).map(player => player.id()))
}

fn written(orders: [Str]) -> List<List<Text>> {
  orders.map(order => order.words().list().map(name => Text(name)))
}

// A saved festival has only its entrants, so these must stay as they are.
test "the orders follow from the draw, and are the same in every release" {
  expect orders_of(["a", "b"]) == written(["a b", "b a"])
  expect orders_of(["a", "b", "c"]) == written(["a b c", "b c a", "c a b"])
  expect orders_of(["ann", "bo", "pip", "cy"])
    == written(["ann bo cy pip", "bo pip ann cy", "pip cy bo ann", "cy ann pip bo"])
  expect orders_of(["a", "b", "c", "d", "e"])[..2] == written(["a b e c d", "b c a d e"])
  expect orders_of(["a", "b", "c", "d", "e", "f"])[..2] == written(["a b f c e d", "b c a d f e"])
}

test "everyone has every place once, and seldom comes after the same busker" {
  expect are_fair(orders_of(["a", "b", "c", "d", "e", "f"][..each(2..=6)]))
}

expect are_fair(written(["ann bo cy pip", "bo pip ann cy", "cy ann pip bo", "pip cy bo ann"]))

// Moving the first seat to the end each day would have Bo after Ann on all four.
expect not are_fair(written(["ann bo cy pip", "bo cy pip ann", "cy pip ann bo", "pip ann bo cy"]))
expect not are_fair(written(["ann bo cy", "bo ann cy", "cy bo ann"]))
