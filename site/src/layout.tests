import ./grid { Heading }
import ./samples { at, crowded, wander }

test "neighboring holes are drawn one sausage apart" (heading: Heading) {
  apart = distance(point_of(at(6, 2)), point_of(at(6, 2).step(heading)))
  expect (apart - 88.0).abs() < 0.001
}

test "every sausage is drawn, and the coil stays clear of the bite line" (headings: List<Heading>) {
  wound = wander(crowded("p".repeat(30)), headings)
  poses = wound_poses(wound)
  expect poses.size == 30
  expect poses[wound.laid_count()..].all(pose => (pose.at.y - bite_line).abs() > 15.0)
}

test "a point between pegs is near neither" {
  pegs = [at(0, 2), at(2, 2)]
  expect peg_near(pegs, Point { x: 100.0, y: 452.0 }, drag_reach) == at(0, 2)
  expect peg_near(pegs, Point { x: 114.0, y: 452.0 }, drag_reach) is none
  expect peg_near(pegs, Point { x: 130.0, y: 452.0 }, drag_reach) == at(2, 2)
}

test "a tap within reach of two pegs goes to the nearer" {
  expect peg_near([at(0, 2), at(2, 2)], Point { x: 118.0, y: 452.0 }, tap_reach) == at(2, 2)
}

test "straightened pieces fit on the counter, and don't overlap" {
  count = each(1..=14)
  pieces = List.filled_by(count, i => Piece {
    start: 0,
    links: List.filled(if i == 0 { 31 - count * 2 } else { 2 }, :pork),
  })

  poses = straightened_poses(pieces)
  expect poses.size == 29
  for i, pose in poses {
    expect pose.scale > 0.1 and 60.0 < pose.at.x < 680.0 and 40.0 < pose.at.y < 560.0
    expect poses[..i].all(
      other => distance(other.at, pose.at) > 87.9 * pose.scale or other.at.y != pose.at.y
    )
  }
}
