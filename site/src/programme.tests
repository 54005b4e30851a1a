import ./bite { bite }
import ./level { Level }
import ./orders { Order }
import ./samples { crowded }

test "the first level's known winding leaves a two, a four and a two" {
  expect bite(scripts[0].level().known_winding).map(piece => Int(piece.links.size)) == [2, 4, 2]
}

test "every level is solved by its known winding, and not by doing nothing" {
  expect scripts.size == 18
  for script in scripts {
    level = script.level()
    expect level.is_solved_by(level.known_winding) and not level.is_solved_by(level.start())
  }
}

test "nobody has two orders in one level" {
  for script in scripts {
    expect Set.of(script.orders.map(order => order.customer)).size == script.orders.size
  }
}

test "a level can't be made from a winding that misses its orders" {
  expect Level.of("", "", [Order { customer: :dog, length: 3 }], crowded("ppp")) is not none
  expect Level.of("", "", [Order { customer: :dog, length: 2 }], crowded("ppp")) is none
}

test "the acts list every level once" {
  var numbers = List<Int>()
  for act in Act.all {
    for number in act.first..=act.last { numbers.push(number) }
  }

  expect numbers == List.filled_by(scripts.size, i => i + 1)
}
