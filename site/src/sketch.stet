// Reads a board from a sketch of it, which has a line for each row of holes.
//
//      . . . . . . .
//     . . 2 . o . . .
//      . . . . . . .
//     ---------------
//      . . 1 . . . .
//     . . . . . . . .
//      . @ . . . . .
//
// `@` is the hook and `o` is a peg. Pegs marked 1 to 9, and then A to Z, are wound in that order.
import ./board { Board, Flavor }
import ./grid { Spot, deepest_row }
import ./winding { Winding }

const winding_marks = "123456789ABCDEFGHIJKLMNOPQRSTUVWXYZ"

// Reads flavors from their letters, as in "ppsp".
pub fn read_links(letters: Str) -> List<Flavor>? {
  var links = List<Flavor>()
  for letter in letters.chars {
    links.push(try Flavor.all.first_where(flavor => flavor.letter == letter))
  }

  links
}

// This is none if the sketch isn't a board, or if its winding breaks a rule.
pub fn read(sketch: Str, letters: Str) -> Winding? {
  var pegs = List<Spot>(), marked = Map<u8, Spot>()
  for index, line in sketch.lines() {
    for column, mark in line.bytes {
      if mark is ' ' | '.' | '-' { continue }
      peg = Spot { column, row: index - deepest_row }
      pegs.push(peg)
      marked[mark] = peg
    }
  }

  var wound = Winding(try Board.of(pegs, try marked.get('@'), try read_links(letters)))
  for mark in winding_marks.bytes { wound = try wound.wound_to(marked.get(mark) else break) }

  wound
}
