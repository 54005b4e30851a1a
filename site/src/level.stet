// A level is a board and the orders to fill from it.
import ./bite { bite }
import ./orders { Order }
import ./serving { is_exact }
import ./sketch
import ./winding { Winding }

pub type Level {
  pub readonly title: Text,
  pub readonly patter: Text,  // This is what the butcher says as the curtain goes up.
  pub readonly orders: List<Order>,
  pub readonly known_winding: Winding,
}
  // Every level has a known winding, whose bite fills every order and leaves nothing over.
  claim is_exact(@orders, bite(@known_winding))

pub fn Level.of(title: Str, patter: Str, orders: [Order], known_winding: Winding) -> Level? {
  if not is_exact(orders, bite(known_winding)) { return none }
  Level { title, patter, orders, known_winding }
}

// The level's own board, with nothing wound.
pub fn Level.start(self) -> Winding {
  claim result.board == @known_winding.board and result.joints.size == 1

  Winding(@known_winding.board)
}

pub fn Level.is_solved_by(self, wound: Winding) -> Bool { is_exact(@orders, bite(wound)) }

// The programme's levels are constants, so one that's wrong stops the build.
pub fn sketched(title: Str, patter: Str, orders: [Order], letters: Str, drawing: Str) -> Level {
  wound = sketch.read(drawing, letters) else panic("a level's sketch breaks the rules")
  Level.of(title, patter, orders, wound) else panic("a level's winding doesn't fill its orders")
}
