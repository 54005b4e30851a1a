test "the board has three rows of eight holes between four rows of seven" {
  expect holes().size == 52
  expect holes().count(hole => hole.is_on_bite_line()) == 8
}

test "a heading is found for just the holes that its steps reach" {
  for from in holes() {
    var reached = Map<Spot, Heading>()
    for heading in Heading.all {
      var spot = from.step(heading)
      while spot.is_hole() {
        reached[spot] = heading
        spot = spot.step(heading)
      }
    }

    for to in holes() { expect from.heading_to(to) == reached.get(to) }
  }
}
