// Who gets which piece.
import ./bite { Piece, bite }
import ./level { Level }
import ./orders { Customer, Order }
import ./serving { filled_count, is_fair, serve }
import ./winding { Winding }

pub type Tally {
  pub readonly orders: List<Order>,
  pub readonly pieces: List<Piece>,
  handout: List<Int?>,
}
  claim @handout.size == @orders.size and is_fair(@handout, @orders, @pieces)
  claim @handout == serve(@orders, @pieces)

pub fn Tally.new(level: Level, wound: Winding) -> Tally {
  claim result.pieces == bite(wound) and result.orders == level.orders
  claim result.is_sold_out() == level.is_solved_by(wound)

  Tally.of(level.orders, bite(wound))
}

pub fn Tally.of(orders: [Order], take pieces: List<Piece>) -> Tally {
  Tally { orders, handout: serve(orders, pieces), pieces }
}

pub fn Tally.served_count(self) -> Int { filled_count(@handout) }

pub fn Tally.is_sold_out(self) -> Bool {
  @served_count() == @orders.size and @pieces.size == @orders.size
}

pub fn Tally.is_served(self, order: Int) -> Bool {
  claim if result {
    any piece in 0..@pieces.size { @buyer(piece) == @orders[order].customer }
  }

  piece = @handout[order] else return false
  prove @buyer(piece) == @orders[order].customer
  true
}

// Who takes the piece at this position, if anyone does.
pub fn Tally.buyer(self, piece: Int) -> Customer? {
  claim if result is some(customer) {
    any i, order in @orders {
      order.customer == customer and order.accepts(@pieces[piece]) and @handout[i] == piece
    }
  }

  claim (result is none) == not serve(@orders, @pieces).has(piece)

  @orders[try @handout.find(some(piece))].customer
}

// The last piece is never flagged, since it's only what's left of the string.
pub fn Tally.is_unwanted(self, piece: Int) -> Bool {
  @buyer(piece) is none and piece != @pieces.size - 1
}
