// The pegboard's holes make a grid of triangles, and every side of a triangle is one sausage long.
// So a straight strand has a joint at each hole that it passes.
//
// Columns count half sausages, which keeps the staggered rows in whole numbers. Rows count down
// from the bite line, which is row 0.
import json { Json }

pub const last_column = 14
pub const deepest_row = 3

pub data Spot { column: Int, row: Int }
pub Spot is Json

pub table Heading | across: Int | down: Int | words: Str {
  left            | -2          | 0         | "left"
  up_left         | -1          | -1        | "up and left"
  up_right        | 1           | -1        | "up and right"
  right           | 2           | 0         | "right"
  down_right      | 1           | 1         | "down and right"
  down_left       | -1          | 1         | "down and left"
}

pub fn Spot.is_hole(self) -> Bool {
  0 <= @column <= last_column and -deepest_row <= @row <= deepest_row and (@column + @row) % 2 == 0
}

pub fn Spot.is_on_bite_line(self) -> Bool { @row == 0 }

// The spot that's one sausage away.
pub fn Spot.step(self, heading: Heading) -> Spot {
  Spot { column: @column + heading.across, row: @row + heading.down }
}

// The heading that leads straight to another hole, if one does.
pub fn Spot.heading_to(self, other: Spot) -> Heading? {
  claim every heading: Heading { (result == heading) == leads_to(self, heading, other) }
  claim (result is not none) == are_in_line(self, other)

  (across, down) = (other.column - @column, other.row - @row)
  if across == 0 { return none }
  if down == 0 {
    return if across < 0 { Heading.left } else { Heading.right }
  }

  if across == down {
    return if across < 0 { Heading.up_left } else { Heading.down_right }
  }

  if across == -down {
    return if across < 0 { Heading.down_left } else { Heading.up_right }
  }

  none
}

// Every hole, in reading order.
pub fn holes() -> List<Spot> {
  var found = List<Spot>()
  for row in -deepest_row..=deepest_row {
    for column in 0..=last_column {
      spot = Spot { column, row }
      if spot.is_hole() { found.push(spot) }
    }
  }

  found
}

// Neighbors along a row are two columns apart, and the others are a column and a row apart.
pub spec fn are_one_sausage_apart(a: Spot, b: Spot) -> Bool {
  (across, down) = ((a.column - b.column).abs(), (a.row - b.row).abs())
  (across == 2 and down == 0) or (across == 1 and down == 1)
}

pub spec fn is_midway(a: Spot, middle: Spot, b: Spot) -> Bool {
  a.column + b.column == 2 * middle.column and a.row + b.row == 2 * middle.row
}

// Whether two holes share a row or a diagonal.
pub spec fn are_in_line(a: Spot, b: Spot) -> Bool {
  a != b and (a.row == b.row or (a.column - b.column).abs() == (a.row - b.row).abs())
}

// How many sausages it takes to join two holes that are in line.
pub spec fn sausages_apart(a: Spot, b: Spot) -> Int {
  if a.row == b.row { (a.column - b.column).abs() / 2 } else { (a.row - b.row).abs() }
}

// Whether a straight line from one hole along a heading comes to another.
pub spec fn leads_to(from: Spot, heading: Heading, to: Spot) -> Bool {
  (across, down) = (to.column - from.column, to.row - from.row)
  match heading {
    :left => across < 0 and down == 0
    :right => across > 0 and down == 0
    :up_left => across < 0 and down == across
    :down_right => across > 0 and down == across
    :down_left => across < 0 and down == -across
    :up_right => across > 0 and down == -across
  }
}

pub spec fn is_between(a: Spot, middle: Spot, b: Spot) -> Bool {
  any heading: Heading {
    leads_to(a, heading, middle) and leads_to(middle, heading, b)
  }
}
