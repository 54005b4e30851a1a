import ./grid { Heading }
import ./samples { at, crowded, wander }

test "neighboring holes are drawn one sausage apart" (heading: Heading) {
  apart = distance(point_of(at(6, 2)), point_of(at(6, 2).step(heading)))
  expect (apart - 88.0).abs() < 0.001
}

test "every sausage is drawn, and the coil stays clear of the bite line" (headings: List<Heading>) {
  wound = wander(crowded("p".repeat(30)), headings)
  poses = wound_poses(wound)
  expect poses.size == 30
  expect poses[wound.laid_count()..].all(pose => (pose.at.y - bite_line).abs() > 15.0)
}

test "a point between pegs is near neither" {
  pegs = [at(0, 2), at(2, 2)]
  expect peg_near(pegs, Point { x: 100.0, y: 452.0 }, drag_reach) == at(0, 2)
  expect peg_near(pegs, Point { x: 114.0, y: 452.0 }, drag_reach) is none
  expect peg_near(pegs, Point { x: 130.0, y: 452.0 }, drag_reach) == at(2, 2)
}

test "a tap within reach of two pegs goes to the nearer" {
  expect peg_near([at(0, 2), at(2, 2)], Point { x: 118.0, y: 452.0 }, tap_reach) == at(2, 2)
}

test "straightened pieces fit on the counter, and don't overlap" {
  count = each(1..=14)
  pieces = List.filled_by(count, i => Piece {
    start: 0,
    links: List.filled(if i == 0 { 31 - count * 2 } else { 2 }, :pork),
  })

  poses = straightened_poses(pieces, [Order { customer: :judy, length: 2 }])
  expect poses.size == 29
  for i, pose in poses {
    expect pose.scale > 0.1 and 60.0 < pose.at.x < 680.0 and 40.0 < pose.at.y < 560.0
    expect poses[..i].all(
      other => distance(other.at, pose.at) > 87.9 * pose.scale or other.at.y != pose.at.y
    )
  }
}

fn scales(lengths: [Int]) -> List<F64> {
  pieces = lengths.map(length => Piece { start: 0, links: List.filled(length, :pork) })
  orders = [3, 8].map(length => Order { customer: :judy, length })
  counter_rows(pieces, orders).map(row => row.scale)
}

test "a win's pieces share a scale, and a long piece shrinks no other" {
  winning = 526.0 / (8.0 * 88.0)
  expect scales([3, 8]) == [winning, winning]
  expect scales([3, 20, 8]) == [winning, 526.0 / (20.0 * 88.0), winning]
  expect scales([2, 2, 2, 2, 2, 2, 2, 13])[..7].all(scale => scale == winning)
}
