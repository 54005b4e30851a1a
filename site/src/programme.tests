import ./bite { bite }
import ./orders { Order }
import ./samples { crowded }

test "the first level's known winding leaves a two, a four and a two" {
  expect bite(levels[0].known_winding).map(piece => Int(piece.links.size)) == [2, 4, 2]
}

test "every level has some winding to do" {
  expect levels.size == 18
  for level in levels { expect not level.is_solved_by(level.start()) }
}

test "nobody has two orders in one level" {
  for level in levels {
    expect Set.of(level.orders.map(order => order.customer)).size == level.orders.size
  }
}

test "a level can't be made from a winding that misses its orders" {
  expect Level.of("", "", [Order { customer: :dog, length: 3 }], crowded("ppp")) is not none
  expect Level.of("", "", [Order { customer: :dog, length: 2 }], crowded("ppp")) is none
}
