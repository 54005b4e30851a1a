// Boards and helpers that several files' tests share.
import ./grid { Heading, Spot }
import ./level { Level }
import ./programme { Bill }
import ./sketch
import ./stored_winding { StoredWinding }
import ./winding { Winding }

pub fn at(column: Int, row: Int) -> Spot { Spot { column, row } }

// These are all of level 1's pegs.
pub const first_hook = at(4, 2)
pub const top_peg = at(8, -2)
pub const right_peg = at(12, 2)

// An answer is the pegs that win a level, after its hook.
pub const first_answer: List<Spot> = [top_peg, right_peg]
pub const second_answer: List<Spot> = [at(5, -1), at(7, -1), at(10, 2)]
pub const eighth_answer: List<Spot> = [at(5, 1), at(3, 1), at(6, -2), at(8, -2), at(13, 3)]

// Level 8's answer still wins if the string goes on to this.
pub const spare_eighth_peg = at(14, 2)

pub fn answer_to(bill: Bill) -> List<Spot> { bill.level_to_play().known_winding.wound_pegs()[1..] }

pub fn stored_answer(bill: Bill, was_hinted: Bool) -> StoredWinding {
  StoredWinding {
    level: bill.label(),
    pegs: bill.level_to_play().known_winding.wound_pegs(),
    was_hinted,
  }
}

const crowded_sketch = """
   o . o . o . .
  . o . o o . o .
   o . o . o o .
  ---------------
   . o o o . o .
  @ . o . o . o .
   o . . o . o .
  """

// A board with many ways to go, and nothing wound.
pub fn crowded(letters: Str) -> Winding {
  sketch.read(crowded_sketch, letters) else panic("the sample isn't a board")
}

// Follows each heading that the string can take, and skips the others.
pub fn wander(start: Winding, headings: [Heading]) -> Winding {
  var wound = start
  for heading in headings {
    wound = wound.wound_to(wound.peg_toward(heading) else continue) else continue
  }

  wound
}

// Tries every winding there is, with no short cuts. It checks solver.stet, so it mustn't use that.
pub fn plain_solutions(level: Level, wound: Winding) -> List<Winding> {
  if level.is_solved_by(wound) { return [wound] }
  wound.board.pegs
    .filter_map(peg => wound.wound_to(peg))
    .flat_map(longer => plain_solutions(level, longer))
}
