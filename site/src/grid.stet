// The pegboard's holes make a grid of triangles, and every side of a triangle is one sausage long.
// So a straight strand has a joint at each hole that it passes.
//
// Columns count half sausages, which keeps the staggered rows in whole numbers. Rows count down
// from the bite line, which is row 0.

pub const last_column = 14
pub const deepest_row = 3

pub data Spot { column: Int, row: Int }

pub table Heading | across: Int | down: Int | words: Str {
  left            | -2          | 0         | "left"
  up_left         | -1          | -1        | "up and left"
  up_right        | 1           | -1        | "up and right"
  right           | 2           | 0         | "right"
  down_right      | 1           | 1         | "down and right"
  down_left       | -1          | 1         | "down and left"
}

pub fn Spot.is_hole(self) -> Bool {
  0 <= @column <= last_column and -deepest_row <= @row <= deepest_row and (@column + @row) % 2 == 0
}

pub fn Spot.is_on_bite_line(self) -> Bool { @row == 0 }

// The spot that's one sausage away.
pub fn Spot.step(self, heading: Heading) -> Spot {
  Spot { column: @column + heading.across, row: @row + heading.down }
}

// The heading that leads straight to another hole, if one does.
pub fn Spot.heading_to(self, other: Spot) -> Heading? {
  (across, down) = (other.column - @column, other.row - @row)
  if across == 0 { return none }
  if down == 0 {
    return if across < 0 { Heading.left } else { Heading.right }
  }

  if across == down {
    return if across < 0 { Heading.up_left } else { Heading.down_right }
  }

  if across == -down {
    return if across < 0 { Heading.down_left } else { Heading.up_right }
  }

  none
}

// Every hole, in reading order.
pub fn holes() -> List<Spot> {
  var found = List<Spot>()
  for row in -deepest_row..=deepest_row {
    for column in 0..=last_column {
      spot = Spot { column, row }
      if spot.is_hole() { found.push(spot) }
    }
  }

  found
}

// Neighbors along a row are two columns apart, and the others are a column and a row apart.
pub spec fn are_one_sausage_apart(a: Spot, b: Spot) -> Bool {
  (across, down) = ((a.column - b.column).abs(), (a.row - b.row).abs())
  (across == 2 and down == 0) or (across == 1 and down == 1)
}

pub spec fn is_midway(a: Spot, middle: Spot, b: Spot) -> Bool {
  a.column + b.column == 2 * middle.column and a.row + b.row == 2 * middle.row
}
