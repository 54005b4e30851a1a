// Hands the pieces out to the orders.
//
// A handout has an entry for each order, which is the position of the piece that fills it, if any.
import ./bite { Piece }
import ./orders { Order }

pub fn filled_count(handout: [Int?]) -> Int { handout.count(given => given is not none) }

// Each piece that's given is what its order asked for, and no piece fills two orders. The handout
// may cover only the first few orders.
pub spec fn is_fair(handout: [Int?], orders: [Order], pieces: [Piece]) -> Bool {
  handout.size <= orders.size and every i in 0..handout.size {
    if handout[i] is some(given) {
      0 <= given < pieces.size
        and orders[i].accepts(pieces[given])
        and every earlier in 0..i { handout[earlier] != handout[i] }
    }
  }
}

// Giving each customer the first piece that suits them wouldn't do, since one who'll take any three
// could walk off with the only spicy three.
pub fn serve(orders: [Order], pieces: [Piece]) -> List<Int?> {
  claim result.size == orders.size and is_fair(result, orders, pieces)

  // Nobody goes without because the pieces were handed out badly.
  claim every rival: List<Int?> {
    if rival.size == orders.size and is_fair(rival, orders, pieces) {
      filled_count(rival) <= filled_count(result)
    }
  }

  // A piece goes unsold only if it can't be sold together with all the sold pieces before it.
  claim every rival: List<Int?> {
    every piece in 0..pieces.size {
      if rival.size == orders.size
          and is_fair(rival, orders, pieces)
          and rival.has(piece)
          and (every earlier in 0..piece { rival.has(earlier) or not result.has(earlier) }) {
        result.has(piece)
      }
    }
  }

  best = best_handout(orders, pieces, [])
  prove every rival: List<Int?> {
    if goes_on_from([], rival, orders, pieces) { filled_count(rival) <= filled_count(best) }
  } by {
    earliest_fills_most(best, rival, orders, pieces)
  }

  best
}

// Whether the first piece that only one of these handouts sells is sold by `handout`.
fn sells_earlier(handout: [Int?], other: [Int?], piece_count: Size) -> Bool {
  claim result == any piece in 0..piece_count { gains(handout, other, piece) }
  claim result == every lost in 0..=piece_count {
    if lost == piece_count or (other.has(lost) and not handout.has(lost)) {
      any piece in 0..lost { handout.has(piece) and not other.has(piece) }
    }
  }

  for piece in 0..piece_count {
    invariant every earlier in 0..piece { handout.has(earlier) == other.has(earlier) }

    if handout.has(piece) != other.has(piece) { return handout.has(piece) }
  }

  false
}

// Whether `handout` sells a piece that `other` doesn't, and all that `other` sells before it.
spec fn gains(handout: [Int?], other: [Int?], piece: Int) -> Bool {
  handout.has(piece)
    and not other.has(piece)
    and every earlier in 0..piece { handout.has(earlier) or not other.has(earlier) }
}

// Handouts can be ranked by `sells_earlier`, so the best of each two is the best of all.
proof fn is_ranking(first: [Int?], second: [Int?], third: [Int?], piece_count: Size) {
  claim if sells_earlier(first, third, piece_count) {
    sells_earlier(first, second, piece_count) or sells_earlier(second, third, piece_count)
  }

  claim not (sells_earlier(first, second, piece_count)
    and sells_earlier(second, first, piece_count))
}

// Putting earlier pieces first never costs an order. If a rival fills one that the handout doesn't,
// that order can be given the rival's piece. The piece has to come from another order, or the
// handout wasn't the earliest. So the same pieces are sold, in a way that's more like the rival's.
proof fn earliest_fills_most(handout: [Int?], rival: [Int?], orders: [Order], pieces: [Piece]) {
  require goes_on_from([], handout, orders, pieces) and goes_on_from([], rival, orders, pieces)
  require every other: List<Int?> {
    if goes_on_from([], other, orders, pieces) { not sells_earlier(other, handout, pieces.size) }
  }

  decreases range_list(0, orders.size).count(i => handout[i] != rival[i])
  claim filled_count(rival) <= filled_count(handout)

  if range_list(0, orders.size).find_where(i => handout[i] is none and rival[i] is not none)
      is some(order) {
    given = handout.with_item_at(order, rival[order])
    if handout.find(rival[order]) is some(holder) {
      swapped = given.with_item_at(holder, none)
      prove not sells_earlier(handout, swapped, pieces.size)
      earliest_fills_most(swapped, rival, orders, pieces)
    } else {
      // This can't happen, since `given` would sell earlier than the handout.
      prove rival[order] is some(piece)
        and 0 <= piece < pieces.size
        and gains(given, handout, piece)
    }
  }
}

// Tries every way to go on from a handout to the first few orders. A level has only a handful.
fn best_handout(orders: [Order], pieces: [Piece], begun: [Int?]) -> List<Int?> {
  proved require is_fair(begun, orders, pieces)
  decreases orders.size - begun.size
  claim result.size == orders.size and is_fair(result, orders, pieces)
  claim every rival: List<Int?> {
    if goes_on_from(begun, rival, orders, pieces) { not sells_earlier(rival, result, pieces.size) }
  }

  order = orders.get(begun.size) else return begun
  var best = best_handout(orders, pieces, begun + [none])

  // Going backward lets the earliest piece win a tie.
  for position in reverse 0..pieces.size {
    invariant every rival: List<Int?> {
      if goes_on_from(begun, rival, orders, pieces)
          and (rival[begun.size] else pieces.size) >= position {
        not sells_earlier(rival, best, pieces.size)
      }
    }

    if begun.has(position) or not order.accepts(pieces[position]) { continue }
    handout = best_handout(orders, pieces, begun + [some(position)])
    prove every rival: List<Int?> {
      if sells_earlier(best, handout, pieces.size) {
        sells_earlier(rival, handout, pieces.size) or not sells_earlier(rival, best, pieces.size)
      } else {
        sells_earlier(rival, best, pieces.size) or not sells_earlier(rival, handout, pieces.size)
      }
    } by {
      is_ranking(rival, handout, best, pieces.size)
    }

    if not sells_earlier(best, handout, pieces.size) { best = handout }
  }

  best
}

spec fn goes_on_from(begun: [Int?], handout: [Int?], orders: [Order], pieces: [Piece]) -> Bool {
  handout.size == orders.size
    and is_fair(handout, orders, pieces)
    and begun.size <= handout.size
    and every i in 0..begun.size { handout[i] == begun[i] }
}

// Whether every order is filled, with no piece left over.
pub fn is_exact(orders: [Order], pieces: [Piece]) -> Bool {
  claim result
    == (pieces.size == orders.size and any handout: List<Int?> {
      handout.size == orders.size and is_fair(handout, orders, pieces) and not handout.has(none)
    })

  pieces.size == orders.size and filled_count(serve(orders, pieces)) == orders.size
}
