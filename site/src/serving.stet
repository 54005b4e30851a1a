// Hands the pieces out to the orders.
//
// A handout has an entry for each order, which is the position of the piece that fills it, if any.
import ./bite { Piece }
import ./orders { Order }

pub fn filled_count(handout: [Int?]) -> Int { handout.count(given => given is not none) }

// Each piece that's given is what its order asked for, and no piece fills two orders. The handout
// may cover only the first few orders.
pub spec fn is_fair(handout: [Int?], orders: [Order], pieces: [Piece]) -> Bool {
  handout.size <= orders.size and every i in 0..handout.size {
    if handout[i] is some(given) {
      0 <= given < pieces.size
        and orders[i].accepts(pieces[given])
        and every earlier in 0..i { handout[earlier] != handout[i] }
    }
  }
}

// Giving each customer the first piece that suits them wouldn't do, since one who'll take any three
// could walk off with the only spicy three.
pub fn serve(orders: [Order], pieces: [Piece]) -> List<Int?> {
  claim result.size == orders.size and is_fair(result, orders, pieces)

  // Nobody goes without because the pieces were handed out badly.
  claim every rival: List<Int?> {
    if rival.size == orders.size and is_fair(rival, orders, pieces) {
      filled_count(rival) <= filled_count(result)
    }
  }

  best_handout(orders, pieces, [])
}

// Tries every way to go on from a handout to the first few orders. A level has only a handful.
fn best_handout(orders: [Order], pieces: [Piece], begun: [Int?]) -> List<Int?> {
  proved require is_fair(begun, orders, pieces)
  decreases orders.size - begun.size
  claim result.size == orders.size and is_fair(result, orders, pieces)
  claim every rival: List<Int?> {
    if goes_on_from(begun, rival, orders, pieces) { filled_count(rival) <= filled_count(result) }
  }

  order = orders.get(begun.size) else return begun
  var best = best_handout(orders, pieces, begun + [none])

  // Going backward lets the earliest piece win a tie.
  for position in reverse 0..pieces.size {
    invariant every rival: List<Int?> {
      if goes_on_from(begun, rival, orders, pieces)
          and (rival[begun.size] else pieces.size) >= position {
        filled_count(rival) <= filled_count(best)
      }
    }

    if begun.has(position) or not order.accepts(pieces[position]) { continue }
    handout = best_handout(orders, pieces, begun + [some(position)])
    if filled_count(handout) >= filled_count(best) { best = handout }
  }

  best
}

spec fn goes_on_from(begun: [Int?], handout: [Int?], orders: [Order], pieces: [Piece]) -> Bool {
  handout.size == orders.size
    and is_fair(handout, orders, pieces)
    and begun.size <= handout.size
    and every i in 0..begun.size { handout[i] == begun[i] }
}

// Whether every order is filled, with no piece left over.
pub fn is_exact(orders: [Order], pieces: [Piece]) -> Bool {
  claim result
    == (pieces.size == orders.size and any handout: List<Int?> {
      handout.size == orders.size and is_fair(handout, orders, pieces) and not handout.has(none)
    })

  pieces.size == orders.size and filled_count(serve(orders, pieces)) == orders.size
}
