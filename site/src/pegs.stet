// The pegs. Those that the string can reach have a ring, and say how many sausages that would take.
import ./grid { Spot }
import ./layout
import ./winding { Winding }
import ./words

// The stage handles the pointer. on.choose is for the keyboard and for screen readers.
pub view Pegs(wound: Winding, can_wind: Bool, on.choose: Spot) {
  <g>
    for i, peg in wound.board.pegs key i {
      cost = wound.wound_to(peg).map(longer => longer.laid_count() - wound.laid_count())
      <Peg
        peg={peg}
        cost={if can_wind { cost } else { none }}
        is_wound={wound.joints.has(peg)}
        is_hook={peg == wound.board.hook}
        on.choose={on.choose(peg)}
      />
    }
  </g>
}

view Peg(peg: Spot, cost: Int?, is_wound: Bool, is_hook: Bool, on.choose) {
  live center = layout.point_of(peg)

  <g
    class="peg"
    class.reachable={cost is not none}
    class.wound={is_wound}
    class.hook={is_hook}
    transform="translate({@center.x} {@center.y})"
    role="button"
    tabindex={if is_wound or cost is not none { 0 } else { -1 }}
    aria-label={words.peg_name(peg)}
    aria-pressed={is_wound}
    aria-description={cost.map(count => "Takes {count.with_noun("sausage", "sausages")}")}
    on.keydown.enter={on.choose()}
    on.keydown.space.prevent={on.choose()}
    on.click={if event.click_count == 0 { on.choose() }}
  >
    <circle class="target" r="34"/>
    <circle class="ring" r="25"/>
    <circle class="shadow" cy="4" r="15"/>
    <circle class="knob" r="15"/>
    if cost is some(count) {
      <text y="7">{count}</text>
    } else {
      <circle class="grain" r="6"/>
    }
  </g>
}

pub view HintArrow(peg: Spot) {
  live center = layout.point_of(peg)

  <g
    class="hint"
    transform="translate({@center.x} {@center.y})"
    role="img"
    aria-label="Hint: {words.peg_name(peg)}"
  >
    <path d="M 0 -19 L -21 -41 H -9 V -58 H 9 V -41 H 21 Z"/>
  </g>
}
