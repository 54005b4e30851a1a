import ./grid { Heading }
import ./orders { Order }
import ./programme { LevelNumber, scripts }
import ./samples { at, wander }

// Tries every winding there is, with no short cuts.
fn plain_solutions(level: Level, wound: Winding) -> List<Winding> {
  if level.is_solved_by(wound) { return [wound] }
  wound.board.pegs
    .filter_map(peg => wound.wound_to(peg))
    .flat_map(longer => plain_solutions(level, longer))
}

test "each of the programme's levels has just the one solution" {
  for script in scripts {
    level = script.level()
    expect solutions(level, level.start(), 9) == [level.known_winding]
  }
}

test "the search finds what trying every winding finds" {
  set_time_limit(2m)
  for script in scripts[..12] {
    level = script.level()

    // With no wishes, there are more solutions to miss.
    orders = level.orders.map(order => Order { ..order, wish: :anything })
    lax = Level.of("", "", orders, level.known_winding) else panic("the known winding still fits")
    found = solutions(lax, lax.start(), 1000)
    expected = plain_solutions(lax, lax.start())
    expect found.size == expected.size and expected.all(solution => found.has(solution))
  }
}

test "a hint keeps the part of a winding that's right" {
  level = scripts[1].level()
  expect hint(level, level.start()) == :wind_to(at(5, -1))
  expect hint(level, wander(level.start(), [:right])) == :unwind_to(at(2, 2))
  expect hint(level, wander(level.start(), [:up_right, :right, :right])) == :unwind_to(at(7, -1))
  expect hint(level, level.known_winding) == :bite_now
}

test "following the hints wins from anywhere" (number: LevelNumber, headings: List<Heading>) {
  set_time_limit(2m)
  level = scripts[number - 1].level()
  var wound = wander(level.start(), headings)
  for _ in 0..level.known_winding.wound_pegs().size {
    match hint(level, wound) {
      :wind_to(peg) => wound.wind_to(peg)
      :unwind_to(peg) => wound.unwind_to(peg)
      :bite_now => break
    }
  }

  expect level.is_solved_by(wound)
}
