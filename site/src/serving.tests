import random
import ./board { Flavor }
import ./orders { Wish }
import ./sketch

fn pieces_of(words: Str) -> List<Piece> {
  words.split(' ')
    .list()
    .map(word => Piece { start: 0, links: sketch.read_links(word) else panic("no such flavor") })
}

fn order(length: Int, wish: Wish = :anything) -> Order { Order { customer: :judy, length, wish } }

fn accepts(wanted: Order, letters: Str) -> Bool { wanted.accepts(pieces_of(letters)[0]) }

test "an order is matched by length and contents" {
  expect accepts(order(3), "psb") and not accepts(order(3), "ps") and not accepts(order(3), "psbp")
  spicy = order(2, wish: :only(:spicy))
  expect accepts(spicy, "ss") and not accepts(spicy, "sp") and not accepts(spicy, "sss")
  mild = order(2, wish: :without(:spicy))
  expect accepts(mild, "pb") and not accepts(mild, "ps")
  two_herb = order(3, wish: :exactly(2, :herb))
  expect accepts(two_herb, "hph") and not accepts(two_herb, "hpp") and not accepts(two_herb, "hhh")
}

test "one piece doesn't fill two orders" {
  expect filled_count(serve([order(3), order(3)], pieces_of("ppp pp"))) == 1
}

test "a customer who'll take anything leaves the spicy piece for one who won't" {
  orders = [order(3), order(3, wish: :only(:spicy))]
  expect serve(orders, pieces_of("sss ppp")) == [some(1), some(0)]
  expect serve(orders, pieces_of("ppp sss")) == [some(0), some(1)]
}

test "like orders are served in turn, from the start of the string" {
  expect serve([order(2), order(2)], pieces_of("pp p pp")) == [some(0), some(2)]
  expect serve([order(2), order(2)], pieces_of("ppp pp")) == [some(1), none]
}

test "a bite isn't exact if an order goes unfilled or a piece is left over" {
  expect is_exact([order(2), order(1)], pieces_of("p pp"))
  expect not is_exact([order(2), order(1)], pieces_of("pp pp"))
  expect not is_exact([order(2), order(1)], pieces_of("p pp p"))
}

test "a later piece isn't sold in place of an earlier one, even if that takes a reshuffle" {
  orders = [order(3), order(3, wish: :without(:herb)), order(3, wish: :exactly(1, :spicy))]
  expect serve(orders, pieces_of("spp spp hhb sbs")) == [some(2), some(0), some(1)]
  expect serve([order(1), order(1, wish: :only(:pork))], pieces_of("p s p")) == [some(1), some(0)]
}

fn can_sell_all(orders: [Order], pieces: [Piece]) -> Bool {
  piece = pieces.first() else return true
  for i, wanted in orders {
    if wanted.accepts(piece) and can_sell_all(orders[..i] + orders[i + 1..], pieces[1..]) {
      return true
    }
  }

  false
}

test "going from the hook, each piece is sold if it can be along with those before it" {
  var rng = random.new(each(0..300))
  wishes: List<Wish> = [:anything, :only(:pork), :without(:herb), :exactly(1, :spicy)]
  orders = List.filled_by(rng.below(6), _ => order(1 + rng.below(2), wish: wishes[rng.below(4)]))
  pieces = List.filled_by(rng.below(10), _ => Piece {
    start: 0,
    links: List.filled_by(1 + rng.below(2), _ => Flavor.all[rng.below(3)]),
  })

  handout = serve(orders, pieces)
  var sold = List<Piece>()
  for position, piece in pieces {
    if can_sell_all(orders, sold + [piece]) { sold.push(piece) } else { continue }
    expect handout.has(position)
  }

  expect filled_count(handout) == sold.size
}
