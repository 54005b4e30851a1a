// Draws sausages. Each flavor has its own markings, so that color isn't the only way to tell them.
import ./board { Flavor }
import ./layout { Pose }

// On a light device, Chromium's automatic dark theme can't be refused. It lightens the dark colors
// of a small picture, unless they're in a gradient. So each is a gradient of one color, which the
// page draws once for all of its sausages.
pub view DarkPaints() {
  <svg class="paints" aria-hidden="true">
    <Paint id="pork-edge"/>
    <Paint id="spicy-skin"/>
    <Paint id="spicy-edge"/>
    <Paint id="herb-edge"/>
    <Paint id="herb-marks"/>
    <Paint id="pudding-skin"/>
    <Paint id="pudding-edge"/>
  </svg>
}

// By default a gradient is sized to its shape, and wouldn't paint a level line at all.
view Paint(id: HtmlName) {
  <linearGradient id={id} gradientUnits="userSpaceOnUse"><stop/></linearGradient>
}

pub view Sausage(flavor: Flavor) {
  <g class="sausage {flavor.name}">
    <path class="twist" d="M -44 0 H 44"/>
    <path
      class="skin"
      d="M -25 -12 Q 0 -16 25 -12 C 42 -10 42 12 25 13 Q 0 12 -25 13 C -42 12 -42 -10 -25 -12 Z"
    />
    <path class="shine" d="M -26 -6 Q -12 -10 4 -9"/>
    match flavor {
      :pork => {}
      :spicy => <path class="marks" d="M -24 5 l 8 -6 l 8 7 l 8 -7 l 8 7 l 8 -7 l 8 6"/>
      :herb => <path class="marks" d="M -22 6 l 5 -6 M -9 7 l 5 -7 M 4 6 l 5 -7 M 17 5 l 5 -7"/>
      :pudding => <path
        class="marks"
        d="M -23 3 h 0.1 M -11 6 h 0.1 M -2 -1 h 0.1 M 9 6 h 0.1 M 15 -4 h 0.1 M 25 3 h 0.1"
      />
    }
  </g>
}

// This glides to its new place whenever its pose changes.
pub view Posed(flavor: Flavor, pose: Pose) {
  <g
    class="posed"
    style.transform="translate({pose.at.x}px, {pose.at.y}px) rotate({pose.degrees}deg) scale({pose.scale})"
  >
    <Sausage flavor={flavor}/>
  </g>
}
