import ./samples { at, crowded, wander }

test "a strand has a joint at every hole that it passes" {
  var wound = crowded("pppppppp")
  wound.wind_to(at(4, 2))
  wound.wind_to(at(3, 1))
  wound.wind_to(at(5, -1))
  expect wound.joints == [at(0, 2), at(2, 2), at(4, 2), at(3, 1), at(4, 0), at(5, -1)]
  expect wound.wound_pegs() == [at(0, 2), at(4, 2), at(3, 1), at(5, -1)]
  expect wound.laid_count() == 5 and wound.coiled_count() == 3
  expect wound.previous_peg() == at(3, 1)
}

test "each pull that can't be made says why" {
  var wound = crowded("ppp")
  expect wound.wind_to(at(0, 2)) fails Snag.already_wound
  expect wound.wind_to(at(3, 1)) fails Snag.not_in_line
  expect wound.wind_to(at(8, 2)) fails Snag.peg_in_the_way
  wound.wind_to(at(4, 2))
  expect wound.wind_to(at(8, 2)) fails Snag.too_short(2)
}

test "a pull to an empty hole doesn't blame a peg" {
  var wound = crowded("pppppppp")
  expect wound.wind_to(at(2, 2)) fails Snag.no_peg_there
  wound.wind_to(at(4, 2))
  expect wound.wind_to(at(2, 2)) fails Snag.no_peg_there
  expect wound.wind_to(at(5, 3)) fails Snag.no_peg_there
}

test "the last sausage can be wound" {
  var wound = crowded("pp")
  wound.wind_to(at(4, 2))
  expect wound.coiled_count() == 0 and wound.extensions().is_empty()
}

test "the string may cross itself between pegs" {
  headings: List<Heading> = [:right, :up_right, :up_right, :left, :down_left, :down_right]
  wound = wander(crowded("pppppppppppp"), headings)
  expect wound.tip() == at(7, 1) and wound.joints.count(joint => joint == at(6, 0)) == 2
}

test "the extensions are the pegs that can be wound to" (headings: List<Heading>) {
  wound = wander(crowded("pppppppppppppp"), headings)
  reachable = wound.board.pegs.filter(peg => wound.wound_to(peg) is not none)
  expect Set.of(wound.extensions().map(longer => longer.tip())) == Set.of(reachable)
}

test "unwinding a peg undoes winding it" (headings: List<Heading>) {
  wound = wander(crowded("pppppppppppppp"), headings)
  for longer in wound.extensions() {
    var shorter = copy longer
    shorter.unwind_to(longer.previous_peg() else panic("there's no peg to go back to"))
    expect shorter == wound
  }
}
