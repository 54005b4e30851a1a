// The player's marks for where the string should break, and the plan that they make.
import json { Json }
import ./bite { Piece, bite }
import ./board { Flavor }
import ./orders { Order }
import ./tally { Tally }
import ./winding { Winding }

// Joint 3 follows the third sausage from the hook. The browser keeps this, so a round only takes it
// up if it fits the string.
pub data Chalk { joints: Set<Int> }
pub Chalk is Json { is_saved = true }

pub const no_chalk = Chalk { joints: Set() }

pub fn Chalk.fits(self, links: [Flavor]) -> Bool { @joints.all(joint => 0 < joint < links.size) }

// This is given no pegs, so it can't say whether the plan can be wound.
pub fn Chalk.plan(self, orders: [Order], links: [Flavor]) -> Tally? {
  claim (result is none) == @joints.is_empty()
  claim if result is some(plan) { plan.orders == orders and plan.pieces == @pieces(links) }

  if @joints.is_empty() { none } else { Tally.of(orders, @pieces(links)) }
}

fn Chalk.pieces(self, links: [Flavor]) -> List<Piece> {
  // The planned pieces together contain every sausage, in its original order.
  claim result.flat_map(piece => piece.links) == links
  claim result.size > 0 and result[0].start == 0
  claim every i in 1..result.size {
    result[i].start == result[i - 1].start + result[i - 1].links.size
  }

  // They part only at the marks, and at every one of those.
  claim every i in 1..result.size { @joints.has(result[i].start) }
  claim every piece in result {
    every joint in piece.start + 1..piece.start + piece.links.size { not @joints.has(joint) }
  }

  var pieces = List<Piece>(), start = 0
  for joint in 1..links.size {
    if @joints.has(joint) {
      pieces.push(Piece { start, links: links[start..joint] })
      start = joint
    }
  }

  pieces.push(Piece { start, links: links[start..] })
  pieces
}

pub type Mark = ahead | met | missed

// This is none if the joint isn't chalked.
pub fn Chalk.mark_at(self, joint: Int, wound: Winding) -> Mark? {
  claim (result is not none) == @joints.has(joint)
  claim if result is some(mark) {
    (mark == :ahead) == (joint > wound.laid_count())
      and (mark == :met)
        == (joint <= wound.laid_count()
          and any i in 1..bite(wound).size { bite(wound)[i].start == joint })
  }

  if not @joints.has(joint) { return none }
  if joint > wound.laid_count() { return :ahead }
  if bite(wound)[1..].any(piece => piece.start == joint) { :met } else { :missed }
}

// How many more sausages reach the first mark that's ahead.
pub fn Chalk.distance_to_next(self, wound: Winding) -> Int? {
  claim if result is some(distance) { @mark_at(wound.laid_count() + distance, wound) == :ahead }
  claim every joint in @joints {
    if @mark_at(joint, wound) == :ahead {
      result is some(distance) and wound.laid_count() + distance <= joint
    }
  }

  (try @joints.keys().filter(joint => joint > wound.laid_count()).min()) - wound.laid_count()
}
