import test_tabs { css, open_tab, wait }
import ./playing { bite_and_wait, click_pegs, remark, wound_count }
import ./samples { at }

with test_tabs

test "a ringed peg says how many sausages it takes, and a click winds the string to it" {
  tab = open_tab("/")
  expect tab.texts(css(".peg.reachable")) == ["4", "4"]
  expect tab.is_disabled("Unwind") and tab.is_disabled("Start over")
  click_pegs(tab, [at(8, -2)])
  expect wound_count(tab) == 1 and tab.texts(css(".peg.reachable")) == ["4"]
  expect tab.attribute("Peg 2 above the line, hole 5", "aria-pressed") == "true"
}

test "the string comes back by a button, or by a click on an earlier peg" {
  tab = open_tab("/")
  click_pegs(tab, [at(8, -2), at(12, 2)])
  tab.click("Unwind")
  expect wound_count(tab) == 1
  click_pegs(tab, [at(12, 2), at(12, 2)])
  expect wound_count(tab) == 2
  click_pegs(tab, [at(8, -2)])
  expect wound_count(tab) == 1 and remark(tab).starts_with("Click a ringed peg")
  click_pegs(tab, [at(12, 2)])
  tab.click("Start over")
  expect wound_count(tab) == 0
}

test "a peg can be chosen from the keyboard" {
  tab = open_tab("/")
  tab.press_in("Peg 2 above the line, hole 5", "enter")
  tab.press_in("Peg 2 below the line, hole 7", "space")
  expect wound_count(tab) == 2
}

test "each order has a ticket" {
  tab = open_tab("/")
  expect tab.texts(css(".customer")) == ["Mr Punch", "Judy", "Toby the Dog"]
  expect tab.texts(css(".wish")) == ["2 of any kind", "4 of any kind", "2 of any kind"]
}

test "the crocodile snaps once, and the string can't be moved meanwhile" {
  tab = open_tab("/")
  click_pegs(tab, [at(8, -2)])
  tab.click("Bite!")
  expect tab.is_disabled("Bite!") and tab.is_disabled("Unwind") and not tab.is_visible("SNAP!")
  click_pegs(tab, [at(12, 2)])
  wait(1s)
  expect tab.is_visible("SNAP!") and wound_count(tab) == 1
  wait(10s)
  expect not tab.is_visible("SNAP!") and not tab.is_visible("Bite!")
}

test "after a miss, the string is hung as it was" {
  tab = open_tab("/")
  click_pegs(tab, [at(8, -2)])
  bite_and_wait(tab)
  tab.click("Tie them up and try again")
  expect wound_count(tab) == 1 and tab.is_enabled("Bite!")
}
