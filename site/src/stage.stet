// The picture in the booth, where the string is wound.
import ./bite { bite }
import ./counter { Counter }
import ./crocodile { Crocodile }
import ./grid { Heading, Spot }
import ./layout { Point, Pose }
import ./pegs { Pegs }
import ./round { Round }
import ./sausage { Posed }

pub view Stage(round: Round, on.choose: Spot) {
  fn peg_under(event: PointerEvent) -> Spot? {
    scale = layout.width / event.width
    layout.peg_near(round.wound.board.pegs, Point { x: event.x * scale, y: event.y * scale })
  }

  <svg
    id="stage"
    class={round.phase.name}
    viewBox="0 0 {layout.width} {layout.height}"
    role="group"
    aria-label="The pegboard"
    on.pointerdown={if event.button == 0 { on.choose(peg_under(event) else return) }}
  >
    <Pegboard/>
    if round.tally() is some(tally) { <Counter tally={tally}/> }
    <g class="string">
      for i, pose in poses(round) key i {
        <Posed flavor={round.wound.board.links[i]} pose={pose}/>
      }
    </g>
    if round.phase != :counted {
      <Pegs wound={round.wound} can_wind={round.phase == :winding} on.choose={on.choose(value)}/>
    }
    <Crocodile phase={round.phase}/>
    if round.phase == :snapped { <text class="snap" x="378" y="210">"SNAP!"</text> }
  </svg>
}

fn poses(round: Round) -> List<Pose> {
  hanging = layout.wound_poses(round.wound)
  match round.phase {
    :winding | :lunging => hanging
    :snapped => hanging.map(layout.recoiled)
    :counted => layout.straightened_poses(bite(round.wound))
  }
}

const guide_lines = lines_between_holes()

// A path with a line from each hole to its neighbors, which shows the ways that a strand can run.
fn lines_between_holes() -> Text {
  var path = ""
  for hole in grid.holes() {
    for heading in [Heading.right, :down_right, :down_left] {
      if not hole.step(heading).is_hole() { continue }
      (from, to) = (layout.point_of(hole), layout.point_of(hole.step(heading)))
      path.add("M{from.x} {from.y.to_fixed(1)}L{to.x} {to.y.to_fixed(1)}")
    }
  }

  path
}

view Pegboard() {
  <rect class="board" x="10" y="10" width="736" height="580" rx="18"/>
  <g class="markings">
    <rect class="danger-zone" x="13" y={layout.bite_line - 17.0} width="730" height="34"/>
    <path class="bite-line" d="M 22 {layout.bite_line} H 740"/>
    <path class="guides" d={guide_lines}/>
    for i, hole in grid.holes() key i {
      center = layout.point_of(hole)
      <circle class="hole" cx={center.x} cy={center.y} r="4.5"/>
    }
  </g>
}
