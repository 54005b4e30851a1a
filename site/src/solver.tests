import ./grid { Heading }
import ./orders { Order }
import ./programme { Bill, EncoreNumber, scripts }
import ./samples { at, crowded, plain_solutions, wander }

// With no wishes, there are more solutions to miss.
fn without_wishes(level: Level) -> Level {
  orders = level.orders.map(order => Order { ..order, wish: :anything })
  Level.of("", "", orders, level.known_winding) else panic("the known winding still fits")
}

fn expect_same_solutions(level: Level) {
  found = solutions(level, level.start(), 1000)
  expected = plain_solutions(level, level.start())
  expect found.size == expected.size and expected.all(solution => found.has(solution))
}

test "each of the programme's levels has just the one solution" {
  for script in scripts {
    level = script.level()
    expect solutions(level, level.start(), 9) == [level.known_winding]
  }
}

test "the search finds what trying every winding finds" {
  set_time_limit(2m)
  for script in scripts {
    expect_same_solutions(script.level())
    expect_same_solutions(without_wishes(script.level()))
  }
}

test "the search misses nothing on an encore's board either" (number: EncoreNumber) {
  set_time_limit(2m)
  expect_same_solutions(without_wishes(Bill.encore(number).level_to_play()))
}

// A level that's solved by following these headings, with some sausages to spare.
fn level_from(headings: [Heading], spare_count: Int) -> Level {
  route = wander(crowded("pppppppppppp"), headings)
  var wound = crowded("p".repeat(max(route.laid_count() + spare_count, 1)))
  for peg in route.wound_pegs()[1..] { wound.wind_to(peg) }
  orders = bite(wound).map(piece => Order { customer: :judy, length: piece.links.size })
  Level.of("", "", orders, wound) else panic("the orders were written to fit")
}

test "the search finds a solution whose last piece is the longest, and all wound" {
  level = level_from([:up_right], 0)
  expect level.orders.map(order => order.length) == [2, 3]
  expect solutions(level, level.start(), 1000).has(level.known_winding)
}

// An encore always ends just past the line, so this tries the other ways that a winding can end.
test "the search misses nothing on a level made from any winding" (headings: List<Heading>) {
  set_time_limit(2m)
  for spare_count in [0, 2] { expect_same_solutions(level_from(headings, spare_count)) }
}

test "a hint keeps the part of a winding that's right" {
  level = scripts[1].level()
  expect hint(level, level.start()) == :wind_to(at(5, -1))
  expect hint(level, wander(level.start(), [:right])) == :unwind_to(at(2, 2))
  expect hint(level, wander(level.start(), [:up_right, :right, :right])) == :unwind_to(at(7, -1))
  expect hint(level, level.known_winding) == :bite_now
}

fn can_be_finished(level: Level, wound: Winding) -> Bool {
  not plain_solutions(level, wound).is_empty()
}

test "a hint never leads to a dead end, or sends the player further back than it must" (
  bill: Bill,
  has_wishes: Bool,
  right_pegs: u8,
  headings: List<Heading>,
) {
  set_time_limit(2m)
  level = if has_wishes { bill.level_to_play() } else { without_wishes(bill.level_to_play()) }

  // The player starts well, and then strays.
  var begun = copy level.known_winding
  route = begun.wound_pegs()
  begun.unwind_to(route[Int(right_pegs) % route.size])
  var wound = wander(begun, headings)

  match hint(level, wound) {
    :bite_now => expect level.is_solved_by(wound)
    :wind_to(peg) => {
      wound.wind_to(peg)
      expect can_be_finished(level, wound)
    }
    :unwind_to(peg) => {
      expect peg != wound.tip()
      while wound.tip() != peg {
        expect not can_be_finished(level, wound)
        wound.unwind_to(wound.previous_peg() else panic("the hint's peg isn't wound"))
      }

      expect can_be_finished(level, wound)
    }
  }
}

test "following the hints wins from anywhere" (bill: Bill, headings: List<Heading>) {
  set_time_limit(2m)
  level = bill.level_to_play()
  var wound = wander(level.start(), headings)
  for _ in 0..level.known_winding.wound_pegs().size {
    match hint(level, wound) {
      :wind_to(peg) => wound.wind_to(peg)
      :unwind_to(peg) => wound.unwind_to(peg)
      :bite_now => break
    }
  }

  expect level.is_solved_by(wound)
}
