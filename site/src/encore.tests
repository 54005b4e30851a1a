import codec
import sha256 { Sha256 }
import ./grid { Spot }
import ./level { Script }
import ./programme { EncoreNumber }
import ./samples { plain_solutions }

test "an encore has one solution, and fits the stage" (number: EncoreNumber) {
  set_time_limit(2m)
  level = invent(number)
  expect solver.solutions(level, level.start(), 9) == [level.known_winding]
  expect plain_solutions(level, level.start()) == [level.known_winding]
  expect 4 <= level.orders.size <= 6 and 15 <= level.start().coiled_count() <= 26
  expect Set.of(level.orders.map(order => order.customer)).size == level.orders.size
}

fn winning_windings(level: Level, wound: Winding) -> List<Winding> {
  var found = wound.extensions().flat_map(longer => winning_windings(level, longer))
  if level.is_solved_by(wound) { found.push(wound) }
  found
}

test "a spare sausage may be wound on, which makes a second winding that wins" {
  level = invent(4)
  expect winning_windings(level, level.start()).size == 2
}

test "there's just one way to cut an encore, as the butcher says" (number: EncoreNumber) {
  set_time_limit(2m)
  level = invent(number)
  cuts = Set.of(winning_windings(level, level.start()).map(wound => bite(wound)))
  expect cuts == Set.of([bite(level.known_winding)])
}

test "a number always gives the same encore, and the next gives another" {
  expect invent(7) == invent(7)
  expect invent(7).known_winding != invent(8).known_winding
}

// Links to encores have been shared, so if one of the tests below fails, mend the code and leave
// the test alone. A new kind of encore needs a new kind of address.
test "the first encore is the one that its link has always opened" {
  shared = Script {
    title: "The Royal Matinee",
    patter,
    orders: [
      Order { customer: :punch, length: 5, wish: :exactly(2, :herb) },
      Order { customer: :judy, length: 6, wish: :exactly(2, :spicy) },
      Order { customer: :constable, length: 2, wish: :only(:pudding) },
      Order { customer: :clown, length: 7, wish: :exactly(2, :pudding) },
      Order { customer: :dog, length: 4, wish: :exactly(3, :herb) },
    ],
    links: "bbsssbbhhhsshhhhhbbbbhhh",
    board: """
       o o . . 3 2 .
      . . . o . . o .
       9 8 . 7 . . .
      ---------------
       . . @ 1 . o .
      . . . . o 6 5 4
       . . A . o . .
      """,
  }

  expect invent(1) == shared.level()
}

fn listed(spots: [Spot]) -> Text { spots.map(spot => "{spot.column},{spot.row}").join(" ") }

fn spelled(order: Order) -> Text {
  wish = match order.wish {
    :anything => "anything"
    :only(flavor) => "only {flavor.letter}"
    :without(flavor) => "no {flavor.letter}"
    :exactly(count, flavor) => "{count} {flavor.letter}"
  }

  "{order.customer.name} {order.length} {wish}"
}

// A digest of all that the player is given in each of these encores.
fn fingerprint(first: EncoreNumber, last: EncoreNumber) -> Text {
  var hash = Sha256()
  for number in first..=last {
    level = invent(number)
    board = level.known_winding.board
    links = board.links.map(flavor => "{flavor.letter}").join("")
    orders = level.orders.map(spelled).join(", ")
    hash.add("{level.title}; {listed([board.hook])}; {listed(board.pegs)}; {links}; {orders}\n")
  }

  codec.hex(hash.digest()[..8])
}

// A small change to a limit, or to the hints' search, may alter only one encore in many.
test "five hundred encores keep their titles, pegs, strings and orders" {
  set_time_limit(2m)
  expect [fingerprint(1, 400), fingerprint(999_900, 999_999)]
    == ["1593ec387f06df28", "aa54c95eee70ac1d"]
}
