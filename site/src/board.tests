import ./samples { at }

// The claims rest on is_hole, so this draws where a peg may stand, with a margin all round.
test "a peg may stand in any hole that's off the bite line, and nowhere else" {
  var rows = List<Text>()
  for row in -4..=4 {
    var marks = ""
    for column in -2..=16 {
      peg = at(column, row)
      marks.add(if Board.of([peg], peg, [Flavor.pork]) is none { "." } else { "o" })
    }

    rows.push(marks)
  }

  expect rows.join("\n") == """
    ...................
    ...o.o.o.o.o.o.o...
    ..o.o.o.o.o.o.o.o..
    ...o.o.o.o.o.o.o...
    ...................
    ...o.o.o.o.o.o.o...
    ..o.o.o.o.o.o.o.o..
    ...o.o.o.o.o.o.o...
    ...................
    """
}
