// What a finger does on the stage. A Point here is in the window's pixels.
import test_tabs { BrowserTab, css, open_tab, wait }
import ./grid { Spot }
import ./layout { Point }
import ./playing {
  bite_and_wait, is_wound_round, open_on_touch_screen, press_pegs, remark, wound_count,
}
import ./programme
import ./samples { at, first_answer, first_hook, right_peg, top_peg }
import ./words

with test_tabs

fn place_of(tab: BrowserTab, peg: Spot) -> Point {
  stage = tab.bounding_box(css("#stage"))
  (center, scale) = (layout.point_of(peg), stage.width / layout.width)
  Point { x: (stage.x + center.x * scale).round(), y: (stage.y + center.y * scale).round() }
}

fn beside(point: Point, x: F64, y: F64) -> Point { Point { x: point.x + x, y: point.y + y } }

// Lands on the path's first point and slides through the rest, without lifting.
fn slide(tab: BrowserTab, path: [Point]) {
  page = tab.bounding_box(css("html"))
  tab.finger_down(css("html"), path[0].x - page.x, path[0].y - page.y)
  for point in path[1..] {
    tab.finger_move(css("html"), point.x - page.x, point.y - page.y)
  }
}

fn touch(tab: BrowserTab, path: [Point]) {
  slide(tab, path)
  tab.finger_up()
}

// These are the hook and then the answer.
const last_level_pegs = programme.scripts[17].level().known_winding.wound_pegs()

fn open_wound_last_level() -> BrowserTab {
  tab = open_on_touch_screen(18, 375, 667)
  press_pegs(tab, last_level_pegs)
  tab
}

test "a swipe from just under the hook leaves the whole winding" {
  tab = open_wound_last_level()
  touch(tab, [Point { x: 104.0, y: 454.0 }, Point { x: 104.0, y: 304.0 }])
  expect wound_count(tab) == 12
  tab.reload()
  expect wound_count(tab) == 12
  bite_and_wait(tab)
  expect remark(tab).starts_with("That's the way to do it!")
}

test "a tap on a wound peg goes back to it, even if the finger slips a little" {
  tab = open_wound_last_level()
  tab.tap("Peg 2 below the line, hole 2")
  expect wound_count(tab) == 4
  hook = place_of(tab, last_level_pegs[0])
  touch(tab, [hook, beside(hook, 4.0, 0.0)])
  expect wound_count(tab) == 0
}

test "a finger drags the string's end forward and back" {
  tab = open_on_touch_screen(1, 390, 800)
  pegs = [first_hook, top_peg, right_peg].map(peg => place_of(tab, peg))
  for (from, to) in [(0, 1), (1, 2), (2, 1)] {
    touch(tab, [pegs[from], pegs[to]])
    expect wound_count(tab) == to
  }
}

type Stroke = tap | slip | flick | there_and_back | interrupted | drag_back

// A slip is at most 10 pixels, and a flick is just over. Dragging back goes by way of the string's
// end to the peg before it.
fn make_stroke(tab: BrowserTab, stroke: Stroke, from: Point, wound: [Spot]) {
  match stroke {
    :tap => touch(tab, [from])
    :slip => touch(tab, [from, beside(from, 7.0, 7.0), beside(from, -10.0, 0.0)])
    :flick => touch(tab, [from, beside(from, 8.0, -8.0)])
    :there_and_back => touch(tab, [from, beside(from, 0.0, 11.0), from])
    :interrupted => {
      slide(tab, [from])
      tab.cancel_touch()
    }
    :drag_back => touch(tab, [from] + wound.reversed()[..2].map(peg => place_of(tab, peg)))
  }
}

test "wherever a finger lands, only a tap or a drag from the end or a ringed peg moves the string" {
  set_time_limit(2m)
  stroke = each(Stroke.all)
  answer = programme.scripts[4].level().known_winding
  (count, wound) = (3, answer.wound_pegs()[..4])
  tab = open_on_touch_screen(5, 375, 667)
  press_pegs(tab, wound)
  bare_hole = at(0, -2)
  for spot in answer.board.pegs + [bare_hole] {
    is_ringed = tab.count(css(".reachable[aria-label='{words.peg_name(spot)}']")) == 1
    make_stroke(tab, stroke, beside(place_of(tab, spot), 3.0, 3.0), wound)
    expected = match stroke {
      :drag_back => if is_ringed or spot == wound[count] { count - 1 } else { count }
      _ if is_ringed => count + 1
      :tap | :slip => wound.find(spot) else count
      else => count
    }

    expect (spot, wound_count(tab)) == (spot, expected)
    press_pegs(tab, wound[min(expected + 1, count)..])
  }
}

test "a tap on the crocodile makes him bite, but no other touch does" {
  stroke = each(Stroke.all)
  tab = open_wound_last_level()
  napkin = tab.bounding_box(css(".napkin"))
  from = Point { x: (napkin.x + 12.0).round(), y: (napkin.y + 12.0).round() }
  make_stroke(tab, stroke, from, last_level_pegs)
  expect tab.is_disabled("Bite!") == (stroke is :tap | :slip) and wound_count(tab) == 12
  if tab.is_enabled("Bite!") { tab.click(css(".napkin")) }
  expect tab.is_disabled("Bite!")
}

test "a finger that lands beside a ringed peg winds to it, and can drag on from there" {
  tab = open_tab("/")
  tab.finger_down(css("#stage"), 470.0, 148.0)
  expect wound_count(tab) == 1
  tab.finger_move(css("#stage"), 598.0, 452.0)
  tab.finger_up()
  expect tab.texts(css(".measures span")) == ["2", "4", "2"]
}

test "a second finger is ignored, and a touch that's interrupted keeps what it wound" {
  tab = open_tab("/")
  stage = css("#stage")
  tab.finger_down(stage, 246.0, 452.0)
  tab.finger_down(stage, 598.0, 452.0, finger: 2)
  tab.finger_up(finger: 2)
  expect wound_count(tab) == 0
  tab.finger_move(stage, 422.0, 148.0)
  expect wound_count(tab) == 1 and tab.count(css(".tug")) == 1
  tab.cancel_touch()
  expect wound_count(tab) == 1 and tab.count(css(".tug")) == 0
  tab.tap("Peg 2 below the line, hole 7")
  expect wound_count(tab) == 2
}

test "on a small phone that's held sideways, a swipe can leave the stage" {
  tab = open_on_touch_screen(18, 640, 360)
  tab.scroll_by(css("hgroup"), 0.0, 310.0)
  wait(1s)
  before = tab.bounding_box(css("#stage"))
  booth = tab.bounding_box(css(".booth"))

  // The finger lands well inside the window's left edge.
  tab.finger_down(css(".booth"), 40.0, 200.0 - booth.y)
  tab.finger_move(css(".booth"), 40.0, 50.0 - booth.y)
  tab.finger_up()
  expect tab.bounding_box(css("#stage")).y < before.y
}

// A finger on the stage winds and never scrolls, so the window must always show something else.
test "on any touch screen, the whole stage fits, and leaves room for a finger to scroll" {
  set_time_limit(2m)
  tab = open_on_touch_screen(18, 1280, 800)
  for width in [320, 480, 568, 640, 660, 700, 701, 844, 932, 1180] {
    for height in [260, 320, 375, 430, 568, 820] {
      tab.resize(width, height)
      stage = tab.bounding_box(css("#stage"))
      expect stage.width <= F64(width) and stage.height + 44.0 <= F64(height)

      // The pointer's place on the board is worked out from the stage's width alone.
      expect (stage.width / stage.height - layout.width / layout.height).abs() < 0.01
      expect not tab.overflows_horizontally(css("html"))
    }
  }
}

test "a finger's stroke from the bare board doesn't wind the peg that it reaches" {
  tab = open_on_touch_screen(1, 1280, 800)
  tab.finger_down(css("#stage"), 158.0, 148.0)
  tab.finger_move(css("#stage"), 422.0, 148.0)
  tab.finger_up()
  expect wound_count(tab) == 0
}

test "a tap may be further from its peg than a click, but not by much" {
  tab = open_on_touch_screen(1, 1280, 800)
  (x, wound) = each((477.0, 1), (492.0, 0))
  tab.finger_down(css("#stage"), x, 148.0)
  tab.finger_up()
  expect is_wound_round(tab, first_answer[..wound])
}
