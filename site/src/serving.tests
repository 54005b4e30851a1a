import ./orders { Wish }
import ./sketch

fn pieces_of(words: Str) -> List<Piece> {
  words.split(' ')
    .list()
    .map(word => Piece { start: 0, links: sketch.read_links(word) else panic("no such flavor") })
}

fn order(length: Int, wish: Wish = :anything) -> Order { Order { customer: :judy, length, wish } }

fn accepts(wanted: Order, letters: Str) -> Bool { wanted.accepts(pieces_of(letters)[0]) }

test "an order is matched by length and contents" {
  expect accepts(order(3), "psb") and not accepts(order(3), "ps") and not accepts(order(3), "psbp")
  spicy = order(2, wish: :only(:spicy))
  expect accepts(spicy, "ss") and not accepts(spicy, "sp") and not accepts(spicy, "sss")
  mild = order(2, wish: :without(:spicy))
  expect accepts(mild, "pb") and not accepts(mild, "ps")
  two_herb = order(3, wish: :exactly(2, :herb))
  expect accepts(two_herb, "hph") and not accepts(two_herb, "hpp") and not accepts(two_herb, "hhh")
}

test "one piece doesn't fill two orders" {
  expect filled_count(serve([order(3), order(3)], pieces_of("ppp pp"))) == 1
}

test "a customer who'll take anything leaves the spicy piece for one who won't" {
  orders = [order(3), order(3, wish: :only(:spicy))]
  expect serve(orders, pieces_of("sss ppp")) == [some(1), some(0)]
  expect serve(orders, pieces_of("ppp sss")) == [some(0), some(1)]
}

test "like orders are served in turn, from the start of the string" {
  expect serve([order(2), order(2)], pieces_of("pp p pp")) == [some(0), some(2)]
  expect serve([order(2), order(2)], pieces_of("ppp pp")) == [some(1), none]
}

test "a bite isn't exact if an order goes unfilled or a piece is left over" {
  expect is_exact([order(2), order(1)], pieces_of("p pp"))
  expect not is_exact([order(2), order(1)], pieces_of("pp pp"))
  expect not is_exact([order(2), order(1)], pieces_of("p pp p"))
}
