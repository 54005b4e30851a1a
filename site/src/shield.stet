// A click that closes a dialog or opens a level may be the first half of a double one. The shield
// covers that spot for a moment, so that the second half doesn't reach what has come under it.
// Stet does this by itself for a button, but not for the stage.
import ./layout { Point }

const double_press_time = 500ms
const double_press_reach = 40

// This is in the window's pixels.
var center: Point? = none

// An open dialog stays in front of the shield, so any click on one may call this.
pub fn raise(click: PointerEvent) {
  is_by_key = click.click_count == 0
  if is_by_key { return }
  @center = Point { x: click.client_x, y: click.client_y }
  lower_soon()
}

action lower_soon() {
  restart if running

  // On a slow phone, a second press may have to wait until the level has been made and painted.
  for _ in 0..2 { _ = await Window.next_frame() }
  await sleep(double_press_time)
  @center = none
}

// It stays up while it's pressed, or a finger's click would go to what it lifts from.
pub view Shield() {
  point = @center else return

  <div
    class="shield"
    role="presentation"
    style.left="{point.x}px"
    style.top="{point.y}px"
    style.width="{2 * double_press_reach}px"
    on.pointerdown={if event.button == 0 { lower_soon.stop() }}
    // With this, it hears the pointer lift even outside its edge.
    on.pointermove={}
    on.pointerup={lower_soon()}
    on.pointercancel={lower_soon()}
    // Otherwise the browser would move the focus, or select a word.
    on.mousedown={event.prevent_default()}
  ></div>
}
