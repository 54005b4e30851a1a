import ./programme { EncoreNumber }

test "an encore has one solution, and fits the stage" (number: EncoreNumber) {
  set_time_limit(2m)
  level = invent(number)
  expect solver.solutions(level, level.start(), 9) == [level.known_winding]
  expect 4 <= level.orders.size <= 6 and 15 <= level.start().coiled_count() <= 26
  expect Set.of(level.orders.map(order => order.customer)).size == level.orders.size
}

test "a number always gives the same encore, and the next gives another" {
  expect invent(7) == invent(7)
  expect invent(7).known_winding != invent(8).known_winding
}
