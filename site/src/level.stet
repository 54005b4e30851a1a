// A level is a board and the orders to fill from it.
import ./bite { bite }
import ./orders { Order }
import ./serving { is_exact }
import ./sketch
import ./winding { Winding }

pub type Level {
  pub readonly title: Text,
  pub readonly patter: Text,  // This is what the butcher says as the curtain goes up.
  pub readonly orders: List<Order>,
  pub readonly known_winding: Winding,
}
  // Every level has a known winding, whose bite fills every order and leaves nothing over.
  claim is_exact(@orders, bite(@known_winding))

pub fn Level.of(title: Str, patter: Str, orders: [Order], known_winding: Winding) -> Level? {
  if not is_exact(orders, bite(known_winding)) { return none }
  Level { title, patter, orders, known_winding }
}

// The level's own board, with nothing wound.
pub fn Level.start(self) -> Winding {
  claim result.board == @known_winding.board and result.joints.size == 1

  Winding(@known_winding.board)
}

pub fn Level.is_solved_by(self, wound: Winding) -> Bool { is_exact(@orders, bite(wound)) }

// A level as it's written down. sketch.stet reads its links and its board.
pub data Script { title: Text, patter: Text, orders: List<Order>, links: Text, board: Text }

pub fn Script.level(self) -> Level {
  wound = sketch.read(@board, @links) else panic("a level's sketch breaks the rules")
  Level.of(@title, @patter, @orders, wound) else panic("a level's winding doesn't fill its orders")
}
