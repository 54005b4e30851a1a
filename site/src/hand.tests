// What the page tests can't do: a pen, or a mouse and a finger at once. mouse.tests and
// touching.tests have the rest.
import ./samples { first_hook, right_peg, top_peg }

const fresh = Round(:level(1), false, none)

// The stage is at its own size here, in the window's top left corner.
fn mouse_at(spot: Spot) -> PointerEvent {
  Point { x, y } = layout.point_of(spot)
  PointerEvent { id: 1, x, y, client_x: x, client_y: y, width: layout.width }
}

fn finger_at(spot: Spot) -> PointerEvent { PointerEvent { ..mouse_at(spot), id: 2, touch: true } }

test "a pen drags as a mouse does, even from a peg that a finger couldn't take hold of" {
  var hand = Hand()
  var round = fresh
  round.choose(top_peg)
  expect hand.press(PointerEvent { ..mouse_at(first_hook), pen: true }, :board, round)
    == :choose(first_hook)
  expect hand.move(PointerEvent { ..mouse_at(right_peg), pen: true }, round)
    == :drag_over(right_peg)
}

test "the mouse is ignored while a finger is down, and can't end its drag" {
  var hand = Hand()
  expect hand.press(finger_at(first_hook), :board, fresh) == :choose(first_hook)
  expect hand.press(mouse_at(top_peg), :board, fresh) is none
  expect hand.move(mouse_at(top_peg), fresh) is none and hand.lift(mouse_at(top_peg)) is none
  expect hand.move(finger_at(top_peg), fresh) == :drag_over(top_peg)
}

test "the click that follows a swipe doesn't make him bite, but the next press's does" {
  var hand = Hand()
  _ = hand.press(finger_at(right_peg), :crocodile, fresh)
  _ = hand.move(finger_at(top_peg), fresh)
  expect hand.lift(finger_at(top_peg)) is none and hand.poke() is none
  next = each(mouse_at(right_peg), finger_at(right_peg))
  expect hand.press(next, :crocodile, fresh) is none and hand.lift(next) is none
  expect hand.poke() == :bite
}
