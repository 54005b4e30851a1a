// The picture in the booth, where the string is wound. hand.stet says what a press on it does.
import browser
import ./bite { bite }
import ./confetti { Confetti }
import ./controls { Control }
import ./counter { Counter }
import ./crocodile { Crocodile }
import ./grid { Spot }
import ./hand { Hand }
import ./layout { Point, Pose }
import ./marks { StringMarks }
import ./pegboard { Pegboard }
import ./pegs { HintArrow, Pegs }
import ./round { Round }
import ./sausage { Posed }
import ./winding { Winding }

// The stage takes the focus at a press. On a peg or a button, it would let Space or Enter undo what
// the pointer goes on to wind. Scrolling would move the pegs from under the pointer.
fn take_focus() {
  stage = document.get_element_by_id("stage") else panic("the stage was just pressed")
  stage.focus(prevent_scroll: true)
}

pub view Stage(round: Round, on.control: Control) {
  var hand = Hand()

  // These change less often than the hand does, so a mouse that wanders redraws nothing.
  live tug = @hand.tug()
  live hovered_peg = @hand.hovered_peg()

  <svg
    id="stage"
    class={round.phase.name}
    viewBox="0 0 {layout.width} {layout.height}"
    role="group"
    aria-label="The pegboard"
    tabindex="-1"
    on.pointerdown={
      if @hand.takes_press(event) { take_focus() }
      on.control(@hand.press(event, :board, round) else return)
    }
    // Otherwise the browser would go on to give the focus to the peg that was pressed.
    on.mousedown={event.prevent_default()}
    on.pointermove={on.control(@hand.move(event, round) else return)}
    on.pointerup={on.control(@hand.lift(event) else return)}
    on.pointercancel={@hand.let_go(event)}
    on.pointerleave={@hand.leave()}
  >
    <Pegboard is_marked={round.phase != :counted}/>
    if round.tally() is some(tally) { <Counter tally={tally}/> }
    if round.phase == :winding {
      if @tug is some(end) {
        tip = layout.point_of(round.wound.tip())
        <line class="tug" x1={tip.x} y1={tip.y} x2={end.x} y2={end.y}/>
      } else if @hovered_peg is some(peg) {
        <Preview wound={round.wound} peg={peg}/>
      }
    }
    <g class="string">
      for i, pose in poses(round) key i {
        <Posed flavor={round.wound.board.links[i]} pose={pose}/>
      }
    </g>
    if round.phase != :counted {
      <Pegs
        wound={round.wound}
        can_wind={round.phase == :winding}
        on.choose={on.control(:choose(value))}
      />
    }
    if round.phase is :winding | :lunging { <StringMarks chalk={round.chalk} wound={round.wound}/> }
    if round.hinted_peg() is some(peg) { <HintArrow peg={peg}/> }
    <Crocodile
      phase={round.phase}
      on.press={on.control(@hand.press(value, :crocodile, round) else return)}
      on.poke={on.control(@hand.poke() else return)}
    />
    if round.phase == :snapped { <text class="snap" x="378" y="210">"SNAP!"</text> }
    if round.tally() is some(tally) and tally.is_sold_out() { <Confetti/> }
  </svg>
}

fn poses(round: Round) -> List<Pose> {
  hanging = layout.wound_poses(round.wound)
  match round.phase {
    :winding | :lunging => hanging
    :snapped => hanging.map(layout.recoiled)
    :counted => layout.straightened_poses(bite(round.wound), round.level.orders)
  }
}

// Shows faintly the sausages that a click on this peg would lay.
view Preview(wound: Winding, peg: Spot) {
  longer = wound.wound_to(peg) else return

  <g class="preview">
    for i in wound.laid_count()..longer.laid_count() {
      <Posed
        key={(i, peg)}
        flavor={wound.board.links[i]}
        pose={layout.pose_between(longer.joints[i], longer.joints[i + 1])}
      />
    }
  </g>
}
