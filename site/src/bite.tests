import ./grid { Heading }
import ./samples { crowded, wander }

fn spelled(pieces: [Piece]) -> Text {
  pieces.map(piece => piece.links.map(flavor => "{flavor.letter}").join("")).join(" ")
}

test "a string that doesn't cross the line stays whole" {
  expect spelled(bite(crowded("psh"))) == "psh"
  expect spelled(bite(wander(crowded("psh"), [:right, :up_left]))) == "psh"
}

test "one bite severs every strand, even two that cross each other on the line" {
  headings: List<Heading> = [:right, :up_right, :up_right, :left, :down_left, :down_right]
  pieces = bite(wander(crowded("pppphsssbbh"), headings))
  expect spelled(pieces) == "pppp hsssb bh"
  expect pieces.map(piece => piece.start) == [0, 4, 9]
}

test "there's a piece for each stay on one side of the line" (headings: List<Heading>) {
  wound = wander(crowded("pshbpshbpshbpshbpshb"), headings)
  var lengths: List<Int> = [0], was_above = false
  for i in 0..wound.laid_count() {
    is_above = wound.joints[i].row + wound.joints[i + 1].row < 0
    if is_above != was_above { lengths.push(0) }
    lengths[lengths.size - 1] += 1
    was_above = is_above
  }

  lengths[lengths.size - 1] += wound.coiled_count()
  expect bite(wound).map(piece => Int(piece.links.size)) == lengths
}
