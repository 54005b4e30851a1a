// The keys, and how they get on with the pointer.
import test_tabs { BrowserTab, css, open_tab, role }
import ./layout
import ./playing { point_at, press_pegs, remark, wound_count }
import ./samples { first_answer, first_hook, right_peg, top_peg }

with test_tabs

test "a peg can be chosen from the keyboard" {
  tab = open_tab("/")
  tab.press_in("Peg 2 above the line, hole 5", "enter")
  tab.press_in("Peg 2 below the line, hole 7", "space")
  expect wound_count(tab) == 2
}

test "the keys pull the string in six directions" {
  tab = open_tab("/")
  tab.press("a")
  expect remark(tab) == "There's no peg that way."
  tab.press("e")
  tab.press("x")
  expect tab.texts(css(".measures span")) == ["2", "4", "2"]
  tab.press("a")
  expect remark(tab) == "The string is already round that peg." and wound_count(tab) == 2
  tab.press("w")
  expect wound_count(tab) == 1
  tab.press("z")
  tab.press("d")
  expect tab.texts(css(".measures span")) == ["4", "+4 in the coil"]
  tab.press("u")
  expect wound_count(tab) == 0
}

test "the keys that the help lists do nothing until it's closed" {
  tab = open_tab("/")
  tab.click("How to play")
  expect tab.has_text(role(:dialog), "Pull up and right")
  tab.press("e")
  expect wound_count(tab) == 0
  tab.press("escape")
  tab.press("e")
  expect wound_count(tab) == 1
}

test "Space after a drag doesn't unwind to the peg that it began on" {
  tab = open_tab("/")
  point_at(tab, first_hook)
  tab.pointer_down()
  point_at(tab, top_peg)
  point_at(tab, right_peg)
  tab.pointer_up()
  tab.press("space")
  expect wound_count(tab) == 2
}

type Gesture = clicks | drag | taps | finger_drag

fn wind_by(tab: BrowserTab, gesture: Gesture, pegs: [Spot]) {
  stage = css("#stage")
  for i, peg in pegs {
    point = layout.point_of(peg)
    is_first = i == 0 or gesture is :clicks | :taps
    is_last = i == pegs.size - 1 or gesture is :clicks | :taps
    if gesture is :clicks | :drag {
      point_at(tab, peg)
      if is_first { tab.pointer_down() }
      if is_last { tab.pointer_up() }
    } else {
      if is_first {
        tab.finger_down(stage, point.x, point.y)
      } else {
        tab.finger_move(stage, point.x, point.y)
      }

      if is_last { tab.finger_up() }
    }
  }
}

test "after the pointer has wound the string, Space and Enter leave it alone" {
  set_time_limit(2m)
  tab = open_tab("/")
  press_pegs(tab, [top_peg])

  // Whatever had the focus before could undo the winding, if it kept it.
  tab.focus(each("Start over", "Peg 2 below the line, hole 3"))
  wind_by(tab, each(Gesture.all), first_answer)
  for key in ["space", "enter"] {
    tab.press(key)
    expect wound_count(tab) == 2
  }

  // The letters still work, and Space doesn't take back what they do.
  tab.press("u")
  tab.press("space")
  expect wound_count(tab) == 1
}
