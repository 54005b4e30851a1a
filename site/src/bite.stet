// What the crocodile's bite does to a winding.
import ./board { Flavor }
import ./winding { Winding }

// `start` is how many sausages of the whole string come before this piece.
pub data Piece { start: Int, links: List<Flavor> }

// A joint crosses the bite line if the sausages that it joins lie on opposite sides.
spec fn crosses_bite_line(wound: Winding, joint: Int) -> Bool {
  if not (0 < joint < wound.joints.size - 1) { return false }
  (before, here, after) = (wound.joints[joint - 1], wound.joints[joint], wound.joints[joint + 1])
  here.row == 0 and ((before.row < 0 and after.row > 0) or (before.row > 0 and after.row < 0))
}

spec fn stays_on_one_side(wound: Winding, first_joint: Int, last_joint: Int) -> Bool {
  (from, to) = (max(first_joint, 0), min(last_joint + 1, wound.joints.size))
  (every i in from..to { wound.joints[i].row <= 0 })
    or (every i in from..to { wound.joints[i].row >= 0 })
}

// Any sausages that are still coiled stay on the last piece.
pub fn bite(wound: Winding) -> List<Piece> {
  // The pieces together contain every sausage, in its original order.
  claim result.flat_map(piece => piece.links) == wound.board.links
  claim every piece in result { piece.links.size > 0 }
  claim result.size > 0 and result[0].start == 0
  claim every i in 1..result.size {
    result[i].start == result[i - 1].start + result[i - 1].links.size
  }

  // The string breaks only at joints that cross the line, and at every one of those.
  claim every i in 1..result.size { crosses_bite_line(wound, result[i].start) }
  claim every piece in result {
    every joint in piece.start + 1..piece.start + piece.links.size {
      not crosses_bite_line(wound, joint)
    }
  }

  // Nothing escapes his jaws, so no piece is left lying on both sides of the line.
  claim every piece in result {
    stays_on_one_side(wound, piece.start, piece.start + piece.links.size)
  }

  links = wound.board.links
  var pieces = List<Piece>(), start = 0
  for joint in 1..wound.joints.size {
    invariant start < joint and (start == 0 or wound.joints[start].row == 0)
    invariant every i in start + 1..joint { wound.joints[i].row != 0 }
    invariant stays_on_one_side(wound, start, joint - 1)

    if wound.joints[joint].is_on_bite_line() {
      pieces.push(Piece { start, links: links[start..joint] })
      start = joint
    }
  }

  pieces.push(Piece { start, links: links[start..] })
  pieces
}
