// What a finger does on the stage. Places here are in the window's pixels.
import test_tabs { BrowserTab, css, wait }
import ./grid { Spot }
import ./layout { Point }
import ./playing { bite_and_wait, open_on_touch_screen, press_pegs, remark, wound_count }
import ./programme
import ./samples { at }

with test_tabs

fn place_of(tab: BrowserTab, peg: Spot) -> Point {
  stage = tab.bounding_box(css("#stage"))
  (center, scale) = (layout.point_of(peg), stage.width / layout.width)
  Point { x: stage.x + center.x * scale, y: stage.y + center.y * scale }
}

fn beside(point: Point, x: F64, y: F64) -> Point { Point { x: point.x + x, y: point.y + y } }

// Lands on the path's first point and slides through the rest, without lifting.
fn slide(tab: BrowserTab, path: [Point]) {
  page = tab.bounding_box(css("html"))
  tab.finger_down(css("html"), path[0].x - page.x, path[0].y - page.y)
  for point in path[1..] {
    tab.finger_move(css("html"), point.x - page.x, point.y - page.y)
  }
}

fn touch(tab: BrowserTab, path: [Point]) {
  slide(tab, path)
  tab.finger_up()
}

const last_answer = programme.scripts[17].level().known_winding.wound_pegs()

fn open_last_answer() -> BrowserTab {
  tab = open_on_touch_screen(18, 375, 667)
  press_pegs(tab, last_answer)
  tab
}

test "a swipe from just under the hook leaves the whole winding" {
  tab = open_last_answer()
  touch(tab, [Point { x: 104.0, y: 454.0 }, Point { x: 104.0, y: 304.0 }])
  expect wound_count(tab) == 12
  tab.reload()
  expect wound_count(tab) == 12
  bite_and_wait(tab)
  expect remark(tab).starts_with("That's the way to do it!")
}

test "a tap on a wound peg goes back to it, even if the finger slips a little" {
  tab = open_last_answer()
  tab.tap("Peg 2 below the line, hole 2")
  expect wound_count(tab) == 4
  hook = place_of(tab, last_answer[0])
  touch(tab, [hook, beside(hook, 4.0, 0.0)])
  expect wound_count(tab) == 0
}

test "a finger drags the string's end forward and back" {
  tab = open_on_touch_screen(1, 390, 800)
  pegs = [at(4, 2), at(8, -2), at(12, 2)].map(peg => place_of(tab, peg))
  for (from, to) in [(0, 1), (1, 2), (2, 1)] {
    touch(tab, [pegs[from], pegs[to]])
    expect wound_count(tab) == to
  }
}
