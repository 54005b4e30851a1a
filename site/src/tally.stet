// The count that follows a bite.
import ./bite { Piece, bite }
import ./level { Level }
import ./orders { Customer, Order }
import ./serving { filled_count, is_fair, serve }
import ./winding { Winding }

pub type Tally {
  pub readonly orders: List<Order>,
  pub readonly pieces: List<Piece>,
  handout: List<Int?>,
}
  claim @handout.size == @orders.size and is_fair(@handout, @orders, @pieces)

pub fn Tally.new(level: Level, wound: Winding) -> Tally {
  claim result.pieces == bite(wound) and result.orders == level.orders
  claim result.is_sold_out() == level.is_solved_by(wound)

  pieces = bite(wound)
  Tally { orders: level.orders, handout: serve(level.orders, pieces), pieces }
}

pub fn Tally.served_count(self) -> Int { filled_count(@handout) }

pub fn Tally.is_sold_out(self) -> Bool {
  @served_count() == @orders.size and @pieces.size == @orders.size
}

pub fn Tally.is_served(self, order: Int) -> Bool { @handout[order] is not none }

// Who takes the piece at this position, if anyone does.
pub fn Tally.buyer(self, piece: Int) -> Customer? {
  claim if result is some(customer) {
    any order in @orders { order.customer == customer and order.accepts(@pieces[piece]) }
  }

  @orders[try @handout.find(some(piece))].customer
}
