// Boards and helpers that several files' tests share.
import ./grid { Heading, Spot }
import ./level { Level }
import ./sketch
import ./winding { Winding }

pub fn at(column: Int, row: Int) -> Spot { Spot { column, row } }

const crowded_sketch = """
   o . o . o . .
  . o . o o . o .
   o . o . o o .
  ---------------
   . o o o . o .
  @ . o . o . o .
   o . . o . o .
  """

// A board with many ways to go, and nothing wound.
pub fn crowded(letters: Str) -> Winding {
  sketch.read(crowded_sketch, letters) else panic("the sample isn't a board")
}

// Follows each heading that the string can take, and skips the others.
pub fn wander(start: Winding, headings: [Heading]) -> Winding {
  var wound = start
  for heading in headings {
    wound = wound.wound_to(wound.peg_toward(heading) else continue) else continue
  }

  wound
}

// Tries every winding there is, with no short cuts. It checks solver.stet, so it mustn't use that.
pub fn plain_solutions(level: Level, wound: Winding) -> List<Winding> {
  if level.is_solved_by(wound) { return [wound] }
  wound.board.pegs
    .filter_map(peg => wound.wound_to(peg))
    .flat_map(longer => plain_solutions(level, longer))
}
