// Makes up levels for after the programme. It winds a string at random, and then writes the orders
// to suit the pieces. A number always gives the same level, so an encore can be shared by its link.
//
// For that reason, it only draws by below, float, sample and shuffle. Stet promises that those give
// the same results from one release to the next, and doesn't say so of between, chance or choice.
import random { Rng }
import ./bite { bite }
import ./board { Board, Flavor }
import ./grid
import ./level { Level }
import ./orders { Customer, Order, Wish }
import ./solver
import ./winding { Winding }

const peg_count = 18
const longest_piece = 7
const shortest_string = 15
const longest_string = 26

const adjectives: List<Text> = [
  "Sunday", "Seaside", "Midnight", "Rainy", "Grand", "Knotty", "Greedy", "Royal",
]

const occasions: List<Text> = [
  "Picnic", "Fry-up", "Banquet", "Breakfast", "Matinee", "Supper", "Muddle",
]

const patter = "They're calling for more! There's just one way to cut this one."

pub fn invent(number: Int) -> Level {
  var rng = random.new(number)
  loop {
    level = attempt(edit rng) else continue
    if solver.solutions(level, level.start(), 2).size == 1 { return level }
  }
}

// Most attempts come to nothing, because the string gets stuck or comes out too short.
fn attempt(edit rng: Rng) -> Level? {
  route = try wander(edit rng, scatter_pegs(edit rng), 4 + rng.below(3))
  link_count = route.laid_count() + rng.below(2)
  if not (shortest_string <= link_count <= longest_string) { return none }

  links = mixed_links(edit rng, link_count)
  board = Board.of(route.board.pegs, route.board.hook, links) else panic("only the string is new")
  var wound = Winding(board)
  for peg in route.wound_pegs()[1..] {
    wound = wound.wound_to(peg) else panic("the string was cut to fit the route")
  }

  title = "The {try pick(edit rng, adjectives)} {try pick(edit rng, occasions)}"
  Level.of(title, patter, orders_for(edit rng, wound), wound)
    else panic("the orders were written to fit")
}

// The string is only a stand-in, until it's known how long it has to be.
fn scatter_pegs(edit rng: Rng) -> Board {
  pegs = rng.sample(grid.holes().filter(hole => not hole.is_on_bite_line()), peg_count)
  hook = pegs[..4].min_by(peg => peg.column) else panic("there are four to choose from")
  Board.of(
    pegs.sorted_by(peg => (peg.row, peg.column)),
    hook,
    List.filled(longest_string, Flavor.pork),
  ) else panic("the pegs were drawn from the holes off the line")
}

fn wander(edit rng: Rng, board: Board, piece_count: Int) -> Winding? {
  var wound = Winding(board)
  while bite(wound).size < piece_count {
    wound = try pick(edit rng, wound.extensions().filter(has_no_long_piece))
  }

  wound
}

fn has_no_long_piece(wound: Winding) -> Bool {
  bite(wound).all(piece => min(piece.links.size, wound.laid_count() - piece.start) <= longest_piece)
}

// Three flavors come in runs, so that some pieces are all of one.
fn mixed_links(edit rng: Rng, count: Int) -> List<Flavor> {
  flavors = rng.sample(Flavor.all, 3)
  var links = List<Flavor>()
  while links.size < count { links.grow_by(1 + rng.below(3), flavors[rng.below(3)]) }
  links[..count]
}

// The orders are shuffled, so that they don't give away the order of the pieces.
fn orders_for(edit rng: Rng, wound: Winding) -> List<Order> {
  pieces = bite(wound)
  customers = rng.sample(Customer.all, pieces.size)
  var orders = List<Order>()
  for i, piece in pieces {
    wish = wish_for(edit rng, piece.links, wound.board.links)
    orders.push(Order { customer: customers[i], length: piece.links.size, wish })
  }

  rng.shuffle(edit orders)
  orders
}

fn wish_for(edit rng: Rng, piece: [Flavor], string: [Flavor]) -> Wish {
  if piece.all(link => link == piece[0]) { return :only(piece[0]) }
  if rng.float() < 0.3 { return :anything }
  flavor = string[rng.below(string.size)]
  count = piece.count(link => link == flavor)
  if count == 0 { :without(flavor) } else { :exactly(count, flavor) }
}

fn pick<T: Copy>(edit rng: Rng, choices: [T]) -> T? {
  if choices.is_empty() { return none }
  choices[rng.below(choices.size)]
}
