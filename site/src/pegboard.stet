// The board behind the pegs, with its holes and the bite line.
import ./grid { Heading }
import ./layout

const guide_lines = lines_between_holes()

// A path with a line from each hole to its neighbors, which shows the ways that a strand can run.
fn lines_between_holes() -> Text {
  var path = ""
  for hole in grid.holes() {
    for heading in [Heading.right, :down_right, :down_left] {
      if not hole.step(heading).is_hole() { continue }
      (from, to) = (layout.point_of(hole), layout.point_of(hole.step(heading)))
      path.add("M{from.x} {from.y.to_fixed(1)}L{to.x} {to.y.to_fixed(1)}")
    }
  }

  path
}

pub view Pegboard(is_marked: Bool) {
  <rect class="board" x="10" y="10" width="736" height="580" rx="18"/>
  <g class="markings" class.faded={not is_marked}>
    <rect class="danger-zone" x="13" y={layout.bite_line - 17.0} width="730" height="34"/>
    <path class="bite-line" d="M 22 {layout.bite_line} H 740"/>
    <path class="guides" d={guide_lines}/>
    for i, hole in grid.holes() key i {
      center = layout.point_of(hole)
      <circle class="hole" cx={center.x} cy={center.y} r="4.5"/>
    }
  </g>
}
