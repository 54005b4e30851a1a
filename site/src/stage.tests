import test_tabs { BrowserTab, css, open_tab, wait }
import ./grid { Spot }
import ./playing {
  bite_and_wait, drawn_links, open_on_touch_screen, point_at, press_pegs, remark, win,
  wind_two_fours, wound_count,
}
import ./samples { answer_to, at, first_answer, first_hook, right_peg, top_peg }

with test_tabs

test "pointing at a peg previews its strand, without winding it" {
  tab = open_tab("/")
  point_at(tab, top_peg)
  expect tab.count(css(".preview .sausage")) == 4 and wound_count(tab) == 0
  point_at(tab, at(2, -2))
  expect tab.count(css(".preview .sausage")) == 0
}

test "a preview shows the flavors that come next" {
  tab = open_tab("/?level=7")
  press_pegs(tab, [at(9, -1), at(11, 1)])
  point_at(tab, at(14, -2))
  expect drawn_links(tab, ".preview") == "pss"
}

test "a drag winds each peg that it reaches, and unwinds when it goes back" {
  tab = open_tab("/")
  point_at(tab, first_hook)
  tab.pointer_down()
  point_at(tab, top_peg)
  point_at(tab, right_peg)
  expect wound_count(tab) == 2

  // The hook is two pegs back, so passing over it loses nothing.
  point_at(tab, first_hook)
  expect wound_count(tab) == 2
  point_at(tab, top_peg)
  expect wound_count(tab) == 1
  tab.pointer_up()
  point_at(tab, right_peg)
  expect wound_count(tab) == 1 and tab.count(css(".tug")) == 0
}

test "a second finger is ignored, and a touch that's interrupted keeps what it wound" {
  tab = open_tab("/")
  stage = css("#stage")
  tab.finger_down(stage, 246.0, 452.0)
  tab.finger_down(stage, 598.0, 452.0, finger: 2)
  tab.finger_up(finger: 2)
  expect wound_count(tab) == 0
  tab.finger_move(stage, 422.0, 148.0)
  expect wound_count(tab) == 1 and tab.count(css(".tug")) == 1
  tab.cancel_touch()
  expect wound_count(tab) == 1 and tab.count(css(".tug")) == 0
  tab.tap("Peg 2 below the line, hole 7")
  expect wound_count(tab) == 2
}

test "the keys pull the string in six directions" {
  tab = open_tab("/")
  tab.press("a")
  expect remark(tab) == "There's no peg that way."
  tab.press("e")
  tab.press("x")
  expect tab.texts(css(".measures span")) == ["2", "4", "2"]
  tab.press("a")
  expect remark(tab) == "The string is already round that peg." and wound_count(tab) == 2
  tab.press("w")
  expect wound_count(tab) == 1
  tab.press("z")
  tab.press("d")
  expect tab.texts(css(".measures span")) == ["4", "+4 in the coil"]
  tab.press("u")
  expect wound_count(tab) == 0
}

test "the largest level fits a phone, a tablet and a laptop's window" {
  tab = open_tab("/?level=18")
  (width, height) = each((360, 800), (820, 1180), (1280, 720))
  tab.resize(width, height)
  expect not tab.overflows_horizontally(css("html"))
  for part in [".booth", ".tools"] {
    box = tab.bounding_box(css(part))
    expect box.y + box.height <= F64(height)
  }
}

// The middle of each sausage on the stage, to the nearest ten of the viewBox's units.
fn sausage_centers(tab: BrowserTab) -> List<(F64, F64)> {
  stage = tab.bounding_box(css("#stage"))
  tens = 94.0 / stage.width
  tab.bounding_boxes(css(".string .twist")).map(
    box => (
      ((box.x + box.width / 2.0 - stage.x) * tens).round() * 10.0,
      ((box.y + box.height / 2.0 - stage.y) * tens).round() * 10.0,
    )
  )
}

test "the sausages are drawn along the winding, and then in a row for each piece" {
  tab = open_tab("/?level=7")
  tab.set_reduced_motion(true)
  press_pegs(tab, [at(9, -1), at(11, 1), at(14, -2)])
  wait(1s)

  // The hook is at (290, 224), and the pegs at (466, 224), (554, 376) and (686, 148).
  expect sausage_centers(tab)[..7] == [
    (330.0, 220.0), (420.0, 220.0), (490.0, 260.0), (530.0, 340.0), (580.0, 340.0), (620.0, 260.0),
    (660.0, 190.0),
  ]
  expect drawn_links(tab, ".string") == "pppppsss"

  bite_and_wait(tab)
  expect sausage_centers(tab) == [
    (140.0, 220.0), (230.0, 220.0), (320.0, 220.0),
    (140.0, 300.0), (230.0, 300.0),
    (140.0, 380.0), (230.0, 380.0), (320.0, 380.0),
  ]
}

fn sausage_widths(tab: BrowserTab) -> List<F64> {
  tab.bounding_boxes(css(".string .twist")).map(box => box.width)
}

test "after a miss with a long piece, the others are as large as after a win" {
  tab = open_tab("/?level=18")
  tab.set_reduced_motion(true)
  wind_two_fours(tab)
  bite_and_wait(tab)
  missed = sausage_widths(tab)
  tab.click("Tie them up and try again")
  tab.click("Start over")
  win(tab, answer_to(:level(18)))
  won = sausage_widths(tab)
  expect remark(tab).starts_with("That's the way to do it!")
  for i in 0..8 { expect missed[i] >= won[i] }
}

test "a finger that lands beside a ringed peg winds to it, and can drag on from there" {
  tab = open_tab("/")
  tab.finger_down(css("#stage"), 470.0, 148.0)
  expect wound_count(tab) == 1
  tab.finger_move(css("#stage"), 598.0, 452.0)
  tab.finger_up()
  expect tab.texts(css(".measures span")) == ["2", "4", "2"]
}

test "a click on the crocodile makes him bite, but a drag that ends on him doesn't" {
  tab = open_tab("/")
  point_at(tab, first_hook)
  tab.pointer_down()
  tab.point_at(css("#stage"), 890.0, 290.0)
  tab.pointer_up()
  expect tab.is_enabled("Bite!")
  tab.pointer_down()
  tab.pointer_up()
  expect tab.is_disabled("Bite!")
}

test "Space after a drag doesn't unwind to the peg that it began on" {
  tab = open_tab("/")
  point_at(tab, first_hook)
  tab.pointer_down()
  point_at(tab, top_peg)
  point_at(tab, right_peg)
  tab.pointer_up()
  tab.press("space")
  expect wound_count(tab) == 2
}

type Gesture = clicks | drag | taps | finger_drag

fn wind_by(tab: BrowserTab, gesture: Gesture, pegs: [Spot]) {
  stage = css("#stage")
  for i, peg in pegs {
    point = layout.point_of(peg)
    is_first = i == 0 or gesture is :clicks | :taps
    is_last = i == pegs.size - 1 or gesture is :clicks | :taps
    if gesture is :clicks | :drag {
      point_at(tab, peg)
      if is_first { tab.pointer_down() }
      if is_last { tab.pointer_up() }
    } else {
      if is_first {
        tab.finger_down(stage, point.x, point.y)
      } else {
        tab.finger_move(stage, point.x, point.y)
      }

      if is_last { tab.finger_up() }
    }
  }
}

test "after the pointer has wound the string, Space and Enter leave it alone" {
  set_time_limit(2m)
  tab = open_tab("/")
  press_pegs(tab, [top_peg])

  // Whatever had the focus before could undo the winding, if it kept it.
  tab.focus(each("Start over", "Peg 2 below the line, hole 3"))
  wind_by(tab, each(Gesture.all), first_answer)
  for key in ["space", "enter"] {
    tab.press(key)
    expect wound_count(tab) == 2
  }

  // The letters still work, and Space doesn't take back what they do.
  tab.press("u")
  tab.press("space")
  expect wound_count(tab) == 1
}

test "a press on a stage that's partly out of the window doesn't scroll it" {
  tab = open_tab("/")
  tab.resize(1280, 200)
  point_at(tab, top_peg)
  before = tab.bounding_box(css("#stage"))
  expect before.y + before.height > 200.0
  tab.pointer_down()
  tab.pointer_up()
  expect wound_count(tab) == 1 and tab.bounding_box(css("#stage")) == before
}

test "on a small phone that's held sideways, a swipe can leave the stage" {
  tab = open_on_touch_screen(18, 640, 360)
  tab.scroll_by(css("hgroup"), 0.0, 310.0)
  wait(1s)
  before = tab.bounding_box(css("#stage"))
  booth = tab.bounding_box(css(".booth"))

  // The finger lands well inside the window's left edge.
  tab.finger_down(css(".booth"), 40.0, 200.0 - booth.y)
  tab.finger_move(css(".booth"), 40.0, 50.0 - booth.y)
  tab.finger_up()
  expect tab.bounding_box(css("#stage")).y < before.y
}

// A finger on the stage winds and never scrolls, so the window must always show something else.
test "on any touch screen, the whole stage fits, and leaves room for a finger to scroll" {
  set_time_limit(2m)
  tab = open_on_touch_screen(18, 1280, 800)
  for width in [320, 480, 568, 640, 660, 700, 701, 844, 932, 1180] {
    for height in [260, 320, 375, 430, 568, 820] {
      tab.resize(width, height)
      stage = tab.bounding_box(css("#stage"))
      expect stage.width <= F64(width) and stage.height + 44.0 <= F64(height)

      // The pointer's place on the board is worked out from the stage's width alone.
      expect (stage.width / stage.height - layout.width / layout.height).abs() < 0.01
      expect not tab.overflows_horizontally(css("html"))
    }
  }
}
