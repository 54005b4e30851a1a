import test_tabs { BrowserTab, css, open_tab, role, wait }
import ./layout { Point }
import ./playing { go_to_level, heading, open_on_touch_screen, wound_count }

with test_tabs

type Pointer = mouse | finger

// Presses a point of the window, whatever is there.
fn Pointer.press(self, tab: BrowserTab, at: Point) {
  target = if tab.is_visible(role(:dialog)) { role(:dialog) } else { css("html") }
  box = tab.bounding_box(target)
  (x, y) = (at.x - box.x, at.y - box.y)
  if self == :finger { return tab.finger_down(target, x, y) }
  tab.point_at(target, x, y)
  tab.pointer_down()
}

fn Pointer.lift(self, tab: BrowserTab) {
  if self == :finger { tab.finger_up() } else { tab.pointer_up() }
}

fn Pointer.click(self, tab: BrowserTab, at: Point) {
  @press(tab, at)
  @lift(tab)
}

fn wind_and_leave(tab: BrowserTab, pegs: [Str]) {
  for peg in pegs { tab.press_in("Peg {peg}", "enter") }
  go_to_level(tab, 1)
  wait(1s)
  tab.click("Programme")
  wait(1s)
}

test "a double tap in the programme opens a level with its winding" {
  tab = open_on_touch_screen(5, 390, 800)
  wind_and_leave(tab, [
    "1 below the line, hole 4",
    "1 above the line, hole 5",
    "1 above the line, hole 4",
    "1 below the line, hole 5",
  ])
  for _ in 0..2 { Pointer.finger.click(tab, Point { x: 90.0, y: 332.0 }) }
  expect heading(tab) == "Level 5: Fair Shares" and wound_count(tab) == 4
  wait(1s)
  tab.tap("Peg 1 below the line, hole 6")
  expect wound_count(tab) == 5
}

test "a double click in the programme opens a level with its winding" {
  tab = open_tab("/?level=4")
  wind_and_leave(tab, [
    "2 above the line, hole 4",
    "1 below the line, hole 5",
    "1 below the line, hole 6",
  ])
  entry = tab.bounding_box("4 One of Each")
  tab.point_at("4 One of Each", 251.0 - entry.x, 402.0 - entry.y)
  tab.double_click("4 One of Each")
  expect heading(tab) == "Level 4: One of Each" and wound_count(tab) == 3
  tab.reload()
  expect wound_count(tab) == 3
}
