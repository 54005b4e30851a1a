// What the mouse does on the stage.
import test_tabs { css, open_tab }
import ./playing {
  click_pegs, drawn_links, is_wound_round, point_at, press_pegs, remark, wound_count,
}
import ./samples { at, first_answer, first_hook, right_peg, top_peg }

with test_tabs

test "a ringed peg says how many sausages it takes, and a click winds the string to it" {
  tab = open_tab("/")
  expect tab.texts(css(".peg.reachable")) == ["4", "4"]
  expect tab.is_disabled("Unwind") and tab.is_disabled("Start over")
  click_pegs(tab, [top_peg])
  expect wound_count(tab) == 1 and tab.texts(css(".peg.reachable")) == ["4"]
  expect tab.attribute("Peg 2 above the line, hole 5", "aria-pressed") == "true"
}

test "the string comes back by a button, or by a click on an earlier peg" {
  tab = open_tab("/")
  click_pegs(tab, first_answer)
  tab.click("Unwind")
  expect wound_count(tab) == 1
  click_pegs(tab, [right_peg, right_peg])
  expect wound_count(tab) == 2
  click_pegs(tab, [top_peg])
  expect wound_count(tab) == 1 and remark(tab).starts_with("Click a ringed peg")
  click_pegs(tab, [right_peg])
  tab.click("Start over")
  expect wound_count(tab) == 0
}

test "pointing at a peg previews its strand, without winding it" {
  tab = open_tab("/")
  point_at(tab, top_peg)
  expect tab.count(css(".preview .sausage")) == 4 and wound_count(tab) == 0
  point_at(tab, at(2, -2))
  expect tab.count(css(".preview .sausage")) == 0
}

test "a preview shows the flavors that come next" {
  tab = open_tab("/?level=7")
  press_pegs(tab, [at(9, -1), at(11, 1)])
  point_at(tab, at(14, -2))
  expect drawn_links(tab, ".preview") == "pss"
}

test "a drag winds each peg that it reaches, and unwinds when it goes back" {
  tab = open_tab("/")
  point_at(tab, first_hook)
  tab.pointer_down()
  point_at(tab, top_peg)
  point_at(tab, right_peg)
  expect wound_count(tab) == 2

  // The hook is two pegs back, so passing over it loses nothing.
  point_at(tab, first_hook)
  expect wound_count(tab) == 2
  point_at(tab, top_peg)
  expect wound_count(tab) == 1
  tab.pointer_up()
  point_at(tab, right_peg)
  expect wound_count(tab) == 1 and tab.count(css(".tug")) == 0
}

test "a click on the crocodile makes him bite, but a drag that ends on him doesn't" {
  tab = open_tab("/")
  point_at(tab, first_hook)
  tab.pointer_down()
  tab.point_at(css("#stage"), 890.0, 290.0)
  tab.pointer_up()
  expect tab.is_enabled("Bite!")
  tab.pointer_down()
  tab.pointer_up()
  expect tab.is_disabled("Bite!")
}

test "a press on a stage that's partly out of the window doesn't scroll it" {
  tab = open_tab("/")
  tab.resize(1280, 200)
  point_at(tab, top_peg)
  before = tab.bounding_box(css("#stage"))
  expect before.y + before.height > 200.0
  tab.pointer_down()
  tab.pointer_up()
  expect wound_count(tab) == 1 and tab.bounding_box(css("#stage")) == before
}

test "a right click winds nothing, and a drag from the bare board winds the peg that it reaches" {
  tab = open_tab("/?level=1")
  tab.resize(1280, 800)
  tab.right_click("Peg 2 above the line, hole 5")
  expect wound_count(tab) == 0
  tab.point_at(css("#stage"), 158.0, 148.0)
  tab.pointer_down()
  tab.point_at(css("#stage"), 422.0, 148.0)
  tab.pointer_up()
  expect is_wound_round(tab, [top_peg])
}

test "a click has to be close to its peg" {
  tab = open_tab("/?level=1")
  tab.resize(1280, 800)
  (x, wound) = each((452.0, 1), (477.0, 0))
  tab.point_at(css("#stage"), x, 148.0)
  tab.pointer_down()
  tab.pointer_up()
  expect is_wound_round(tab, first_answer[..wound])
}
