// The picture in the booth, where the string is wound.
import browser
import ./bite { bite }
import ./confetti { Confetti }
import ./counter { Counter }
import ./crocodile { Crocodile }
import ./grid { Spot }
import ./layout { Point, Pose }
import ./marks { StringMarks }
import ./pegboard { Pegboard }
import ./pegs { HintArrow, Pegs }
import ./round { Round }
import ./sausage { Posed }
import ./winding { Winding }

// How many of the window's pixels a finger may slip and still be tapping.
const most_slip = 10.0

// A hand drags the string only if it has hold of it. A peg is chosen if the touch ends as a tap.
type Grip = string | peg(Spot) | nothing

// A finger or a button that's held down on the stage. `landed_at` is in the window's pixels.
data Hand { pointer: Int, grip: Grip, landed_at: Point, at: Point }

fn point_in_window(event: PointerEvent) -> Point { Point { x: event.client_x, y: event.client_y } }

fn Hand.has_strayed(self, event: PointerEvent) -> Bool {
  event.touch and layout.distance(@landed_at, point_in_window(event)) > most_slip
}

fn finger_grip(round: Round, landed_on: Spot?) -> Grip {
  peg = landed_on else return :nothing
  if round.phase != :winding { return :nothing }
  if round.can_take_hold_at(peg) { :string } else { :peg(peg) }
}

fn point_under(event: PointerEvent) -> Point {
  scale = layout.width / event.width
  Point { x: event.x * scale, y: event.y * scale }
}

// The stage takes the focus at a press. On a peg or a button, it would let Space or Enter undo what
// the pointer goes on to wind. Scrolling would move the pegs from under the pointer.
fn take_focus() {
  stage = document.get_element_by_id("stage") else panic("the stage was just pressed")
  stage.focus(prevent_scroll: true)
}

pub view Stage(round: Round, on.choose: Spot, on.drag_over: Spot, on.bite) {
  var hand: Hand? = none
  var pointed_peg: Spot? = none

  // Whether the latest press has moved too far to be a tap. This outlasts the hand, since the
  // browser goes on to send a click for a short swipe.
  var is_swipe = false

  fn peg_under(event: PointerEvent, reach: F64) -> Spot? {
    layout.peg_near(round.wound.board.pegs, point_under(event), reach)
  }

  // Returns false if the press is to be ignored.
  fn land(event: PointerEvent, grip: Grip) -> Bool {
    if event.button != 0 or (@hand is some(hand) and hand.pointer != event.id) { return false }
    @hand = Hand {
      pointer: event.id,
      grip,
      landed_at: point_in_window(event),
      at: point_under(event),
    }

    @is_swipe = false
    true
  }

  fn press(event: PointerEvent) {
    peg = peg_under(event, if event.touch { layout.tap_reach } else { layout.drag_reach })
    grip = if event.touch { finger_grip(round, peg) } else { Grip.string }
    if not land(event, grip) { return }
    take_focus()
    @pointed_peg = peg
    if grip == :string { on.choose(peg else return) }
  }

  fn press_crocodile(event: PointerEvent) {
    if event.touch { _ = land(event, :nothing) } else if @hand is none { @is_swipe = false }
  }

  fn move(event: PointerEvent) {
    if @hand is some(hand) {
      if hand.pointer != event.id { return }
      if hand.has_strayed(event) { @is_swipe = true }
      @hand = Hand { ..hand, at: point_under(event) }
      if event.touch and not @is_swipe { return }
    }

    peg = peg_under(event, layout.drag_reach)
    is_new_peg = peg != @pointed_peg
    @pointed_peg = peg
    if is_new_peg and @hand?.grip == :string { on.drag_over(peg else return) }
  }

  fn lift(event: PointerEvent) {
    if @hand is some(hand) and hand.pointer == event.id and hand.grip is :peg(peg) {
      if not @is_swipe and not hand.has_strayed(event) { on.choose(peg) }
    }

    let_go(event)
  }

  fn let_go(event: PointerEvent) {
    if @hand?.pointer != event.id { return }
    @hand = none
    @pointed_peg = none
  }

  <svg
    id="stage"
    class={round.phase.name}
    viewBox="0 0 {layout.width} {layout.height}"
    role="group"
    aria-label="The pegboard"
    tabindex="-1"
    on.pointerdown={press(event)}
    // Otherwise the browser would go on to give the focus to the peg that was pressed.
    on.mousedown={event.prevent_default()}
    on.pointermove={move(event)}
    on.pointerup={lift(event)}
    on.pointercancel={let_go(event)}
    on.pointerleave={@pointed_peg = none}
  >
    <Pegboard is_marked={round.phase != :counted}/>
    if round.tally() is some(tally) { <Counter tally={tally}/> }
    if round.phase == :winding {
      if @hand is some(hand) {
        tip = layout.point_of(round.wound.tip())
        if hand.grip == :string {
          <line class="tug" x1={tip.x} y1={tip.y} x2={hand.at.x} y2={hand.at.y}/>
        }
      } else if @pointed_peg is some(peg) {
        <Preview wound={round.wound} peg={peg}/>
      }
    }
    <g class="string">
      for i, pose in poses(round) key i {
        <Posed flavor={round.wound.board.links[i]} pose={pose}/>
      }
    </g>
    if round.phase != :counted {
      <Pegs wound={round.wound} can_wind={round.phase == :winding} on.choose={on.choose(value)}/>
    }
    if round.phase is :winding | :lunging { <StringMarks chalk={round.chalk} wound={round.wound}/> }
    if round.hinted_peg() is some(peg) { <HintArrow peg={peg}/> }
    <Crocodile
      phase={round.phase}
      on.press={press_crocodile(value)}
      on.poke={if not @is_swipe { on.bite() }}
    />
    if round.phase == :snapped { <text class="snap" x="378" y="210">"SNAP!"</text> }
    if round.tally() is some(tally) and tally.is_sold_out() { <Confetti/> }
  </svg>
}

fn poses(round: Round) -> List<Pose> {
  hanging = layout.wound_poses(round.wound)
  match round.phase {
    :winding | :lunging => hanging
    :snapped => hanging.map(layout.recoiled)
    :counted => layout.straightened_poses(bite(round.wound), round.level.orders)
  }
}

// Shows faintly the sausages that a click on this peg would lay.
view Preview(wound: Winding, peg: Spot) {
  longer = wound.wound_to(peg) else return

  <g class="preview">
    for i in wound.laid_count()..longer.laid_count() {
      <Posed
        key={(i, peg)}
        flavor={wound.board.links[i]}
        pose={layout.pose_between(longer.joints[i], longer.joints[i + 1])}
      />
    }
  </g>
}
