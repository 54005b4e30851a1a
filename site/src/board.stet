// What the player is given: some pegs, and a string of sausages that's tied to one of them.
import ./grid { Heading, Spot, last_column, leads_to, sausages_apart }

pub table Flavor | words: Str | letter: Char {
  pork           | "pork"     | 'p'
  spicy          | "spicy"    | 's'
  herb           | "herb"     | 'h'
  pudding        | "pudding"  | 'b'
}

pub type Board {
  pub readonly pegs: List<Spot>,
  pub readonly hook: Spot,  // This is the peg that the string is tied to.
  pub readonly links: List<Flavor>,
}
  claim @pegs.has(@hook) and @links.size > 0
  claim every peg in @pegs { peg.is_hole() }
  // The string only turns at pegs, so it can't touch the bite line without crossing it.
  claim every peg in @pegs { peg.row != 0 }

pub fn Board.of(pegs: [Spot], hook: Spot, links: [Flavor]) -> Board? {
  claim (result is not none)
    == (links.size > 0 and pegs.has(hook) and every peg in pegs { peg.is_hole() and peg.row != 0 })
  claim if result is some(made) {
    made.pegs == pegs and made.hook == hook and made.links == links
  }

  if links.is_empty() or not pegs.has(hook) { return none }
  if pegs.any(peg => peg.is_on_bite_line() or not peg.is_hole()) { return none }
  Board { pegs, hook, links }
}

// Where the joints of a strand lie if it's pulled straight from a spot to the next peg, including
// both of its ends. It's none if there's no peg that way.
pub fn Board.strand(self, from: Spot, heading: Heading) -> List<Spot>? {
  proved require from.is_hole()
  claim never panics
  claim terminates
  claim (result is not none) == any peg in @pegs { leads_to(from, heading, peg) }
  claim if result is some(joints) {
    joints.size >= 2
      and joints[0] == from
      and @pegs.has(joints[joints.size - 1])
      and (every i in 1..joints.size { joints[i] == joints[i - 1].step(heading) })
      and (every i in 1..joints.size { joints[i].is_hole() })
      and (every i in 1..joints.size - 1 { not @pegs.has(joints[i]) })
  }

  // It ends at the nearest peg that way.
  claim if result is some(joints) {
    end = joints[joints.size - 1]
    leads_to(from, heading, end)
      and joints.size - 1 == sausages_apart(from, end)
      and every peg in @pegs {
        not (leads_to(from, heading, peg) and leads_to(peg, heading, end))
      }
  }

  var joints: List<Spot> = [from]
  loop {
    decreases columns_ahead(joints[joints.size - 1], heading)

    next = joints[joints.size - 1].step(heading)
    if not next.is_hole() { return none }
    joints.push(next)
    if @pegs.has(next) { return joints }
  }
}

spec fn columns_ahead(spot: Spot, heading: Heading) -> Int {
  if heading.across < 0 { spot.column } else { last_column - spot.column }
}
