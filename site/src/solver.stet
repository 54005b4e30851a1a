// Searches for windings that solve a level, so that a hint can start from the player's own.
import ./bite { bite }
import ./grid { Spot }
import ./level { Level }
import ./serving { filled_count, serve }
import ./winding { Winding }

pub type Hint = wind_to(Spot) | unwind_to(Spot) | bite_now

pub fn hint(level: Level, wound: Winding) -> Hint {
  require wound.board == level.known_winding.board
  claim (result == :bite_now) == level.is_solved_by(wound)

  if level.is_solved_by(wound) { return :bite_now }
  goal = nearest_solution(level, wound).wound_pegs()
  pegs = wound.wound_pegs()
  for i in 1..pegs.size {
    if goal.get(i) != pegs[i] { return :unwind_to(pegs[i - 1]) }
  }

  :wind_to(goal[pegs.size])
}

// A solution that keeps as much of this winding as it can.
fn nearest_solution(level: Level, wound: Winding) -> Winding {
  require wound.board == level.known_winding.board
  claim level.is_solved_by(result) and result.board == wound.board

  var kept = copy wound
  loop {
    if solutions(level, kept, 1).first() is some(solution) { return solution }
    kept.unwind_to(kept.previous_peg() else panic("the search missed the level's known winding"))
  }
}

// Up to `limit` ways to go on from a winding. Each stops at the peg that completes it.
pub fn solutions(level: Level, begun: Winding, limit: Int) -> List<Winding> {
  claim every found in result { level.is_solved_by(found) and found.board == begun.board }

  if not is_promising(level, begun) { return [] }
  if level.is_solved_by(begun) { return [begun] }
  var found = List<Winding>()
  for longer in begun.extensions() {
    if found.size >= limit { break }
    found.append(solutions(level, longer, limit - found.size))
  }

  found
}

// Winding further can only change the last piece. So each of the others needs a buyer already, and
// the last can't be longer yet than any order.
fn is_promising(level: Level, wound: Winding) -> Bool {
  var pieces = bite(wound)
  last = pieces.pop() else panic("a bite always leaves a piece")
  level.orders.any(order => order.length >= wound.laid_count() - last.start)
    and filled_count(serve(level.orders, pieces)) == pieces.size
}
