// What a mouse or a finger is doing on the stage, and which move that makes. A pen counts as a
// mouse. stage.stet sends the events here, and draws the result.
import ./controls { Control }
import ./grid { Spot }
import ./layout { Point }
import ./round { Round }

pub type Target = board | crocodile

type Contact =
  | lifted
  | mouse(Mouse)
  | finger(Finger)
  // A finger has lifted from a swipe. If that was short, the browser goes on to send a click.
  | swiped

// While one pointer is down, any other is ignored.
pub type Hand { contact: Contact = :lifted, pointed_peg: Spot? = none }

pub fn Hand.new() -> Hand { Hand {} }

fn Hand.held_pointer(self) -> Int? {
  match @contact {
    :mouse(mouse) => mouse.pointer
    :finger(finger) => finger.pointer
    :lifted | :swiped => none
  }
}

fn Hand.follows(self, event: PointerEvent) -> Bool { (@held_pointer() else event.id) == event.id }

pub fn Hand.takes_press(self, event: PointerEvent) -> Bool { event.button == 0 and @follows(event) }

pub fn Hand.press(edit self, event: PointerEvent, target: Target, round: Round) -> Control? {
  if @contact is :swiped { @contact = :lifted }
  if not @takes_press(event) { return none }
  if event.touch { @land_finger(event, target, round) } else { @press_mouse(event, target, round) }
}

pub fn Hand.move(edit self, event: PointerEvent, round: Round) -> Control? {
  if not @follows(event) { return none }
  match copy @contact {
    :mouse(_) => @drag_mouse(event, round)
    :finger(finger) => @slide_finger(finger, event, round)
    :lifted | :swiped => {
      @pointed_peg = peg_under(event, round, layout.drag_reach)
      none
    }
  }
}

pub fn Hand.lift(edit self, event: PointerEvent) -> Control? {
  tapped = if @contact is :finger(finger) { finger.tapped_peg(event) } else { none }
  @let_go(event)
  :choose(try tapped)
}

pub fn Hand.let_go(edit self, event: PointerEvent) {
  if @held_pointer() != event.id { return }
  @contact = if @is_swipe() { :swiped } else { :lifted }
  @pointed_peg = none
}

pub fn Hand.leave(edit self) { @pointed_peg = none }

// The browser has sent the crocodile a click.
pub fn Hand.poke(self) -> Control? {
  if @is_swipe() { none } else { :bite }
}

fn Hand.is_swipe(self) -> Bool {
  @contact is :swiped or (@contact is :finger(finger) and finger.has_strayed)
}

// Where the string is being pulled to, if the hand has hold of it.
pub fn Hand.tug(self) -> Point? {
  match @contact {
    :mouse(mouse) => mouse.at
    :finger(finger) if finger.grip == :string => finger.at
    else => none
  }
}

pub fn Hand.hovered_peg(self) -> Spot? {
  if @held_pointer() is none { @pointed_peg } else { none }
}

// A peg is dragged over once, as the pointer reaches it.
fn Hand.drag_string(edit self, event: PointerEvent, round: Round) -> Control? {
  peg = peg_under(event, round, layout.drag_reach)
  if peg == @pointed_peg { return none }
  @pointed_peg = peg
  :drag_over(try peg)
}

// The mouse takes hold of the string wherever it's pressed on the board. It chooses any peg there
// at once, and drags from then on.
data Mouse { pointer: Int, at: Point }

fn Hand.press_mouse(edit self, event: PointerEvent, target: Target, round: Round) -> Control? {
  if target == :crocodile { return none }
  @contact = :mouse(Mouse { pointer: event.id, at: point_under(event) })
  @pointed_peg = peg_under(event, round, layout.drag_reach)
  :choose(try @pointed_peg)
}

fn Hand.drag_mouse(edit self, event: PointerEvent, round: Round) -> Control? {
  @contact = :mouse(Mouse { pointer: event.id, at: point_under(event) })
  @drag_string(event, round)
}

// A finger may be meant to scroll, so it only takes hold of the string where that can't spoil the
// winding, and only drags once it has strayed. Any other peg is chosen if the touch ends as a tap.
data Finger {
  pointer: Int,
  grip: Grip,
  at: Point,
  landed_at: Point,  // This is in the window's pixels.
  has_strayed: Bool = false,
}

type Grip = string | peg(Spot) | nothing

// How many of the window's pixels a finger may slip and still be tapping.
const most_slip = 10.0

fn Hand.land_finger(edit self, event: PointerEvent, target: Target, round: Round) -> Control? {
  peg = if target == :board { peg_under(event, round, layout.tap_reach) } else { none }
  grip = grip_at(peg, round)
  (at, landed_at) = (point_under(event), point_in_window(event))
  @contact = :finger(Finger { pointer: event.id, grip, at, landed_at })
  @pointed_peg = peg
  if grip == :string { :choose(try peg) } else { none }
}

fn grip_at(landed_on: Spot?, round: Round) -> Grip {
  peg = landed_on else return :nothing
  if round.phase != :winding { return :nothing }
  if round.can_take_hold_at(peg) { :string } else { :peg(peg) }
}

fn Hand.slide_finger(edit self, finger: Finger, event: PointerEvent, round: Round) -> Control? {
  has_strayed = finger.has_strayed_by(event)
  @contact = :finger(Finger { ..finger, at: point_under(event), has_strayed })
  if has_strayed and finger.grip == :string { @drag_string(event, round) } else { none }
}

fn Finger.tapped_peg(self, lift: PointerEvent) -> Spot? {
  :peg(peg) = @grip else return none
  if lift.id == @pointer and not @has_strayed_by(lift) { peg } else { none }
}

fn Finger.has_strayed_by(self, event: PointerEvent) -> Bool {
  @has_strayed or layout.distance(@landed_at, point_in_window(event)) > most_slip
}

fn point_in_window(event: PointerEvent) -> Point { Point { x: event.client_x, y: event.client_y } }

// This is in the units of the stage's picture.
fn point_under(event: PointerEvent) -> Point {
  scale = layout.width / event.width
  Point { x: event.x * scale, y: event.y * scale }
}

fn peg_under(event: PointerEvent, round: Round, reach: F64) -> Spot? {
  layout.peg_near(round.wound.board.pegs, point_under(event), reach)
}
