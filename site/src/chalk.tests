import ./grid { Heading }
import ./programme
import ./samples { crowded, wander }

fn plan_for(number: Int, joints: [Int]) -> Tally? {
  level = programme.scripts[number - 1].level()
  Chalk { joints: Set.of(joints) }.plan(level.orders, level.known_winding.board.links)
}

test "marks part the whole string, in whatever order they were made" {
  expect plan_for(7, []) is none
  plan = plan_for(7, [7, 1, 4]) else panic("there are marks")
  expect plan.pieces.map(piece => (piece.start, Int(piece.links.size)))
    == [(0, 1), (1, 3), (4, 3), (7, 1)]
  expect [0, 1, 2, 3].map(piece => plan.is_unwanted(piece)) == [true, false, true, false]
  expect plan.buyer(1) == :punch and plan.served_count() == 1
}

test "a plan that marks where a winding breaks is what its bite gives" {
  level = programme.scripts[each(0..18)].level()
  wound = level.known_winding
  chalk = Chalk { joints: Set.of(bite(wound)[1..].map(piece => piece.start)) }
  expect chalk.plan(level.orders, wound.board.links) == Tally(level, wound)
}

test "a mark that's been reached is met on the bite line, and missed off it" (
  headings: List<Heading>,
) {
  wound = wander(crowded("p".repeat(12)), headings)
  chalk = Chalk { joints: Set.of(List.filled_by(11, i => i + 1)) }
  for joint in 1..12 {
    expected: Mark = match wound.joints.get(joint) {
      none => :ahead
      some(spot) => if spot.row == 0 { :met } else { :missed }
    }

    expect chalk.mark_at(joint, wound) == expected
  }
}
