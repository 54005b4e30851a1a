import test_tabs { css, open_tab, role, wait }
import ./playing { bite_and_wait, click_pegs, labels, remark, wound_count }
import ./samples { at, first_answer, right_peg, top_peg }

with test_tabs

test "each order has a ticket" {
  tab = open_tab("/")
  expect tab.texts(css(".customer")) == ["Mr Punch", "Judy", "Toby the Dog"]
  expect tab.texts(css(".wish")) == ["2 of any kind", "4 of any kind", "2 of any kind"]
}

test "the crocodile snaps once, and the string can't be moved meanwhile" {
  tab = open_tab("/")
  click_pegs(tab, [top_peg])
  tab.click("Bite!")
  expect tab.is_disabled("Bite!") and tab.is_disabled("Unwind") and not tab.is_visible("SNAP!")
  click_pegs(tab, [right_peg])
  wait(1s)
  expect tab.is_visible("SNAP!") and wound_count(tab) == 1
  wait(10s)
  expect not tab.is_visible("SNAP!") and not tab.is_visible("Bite!")
}

test "after a miss, the string is hung as it was" {
  tab = open_tab("/")
  click_pegs(tab, [top_peg])
  bite_and_wait(tab)
  tab.double_click("Tie them up and try again")
  expect wound_count(tab) == 1 and tab.is_enabled("Bite!")
}

test "the right winding fills every order" {
  tab = open_tab("/")
  click_pegs(tab, first_answer)
  expect tab.count(css(".stamp")) == 0
  bite_and_wait(tab)
  expect remark(tab)
    == "That's the way to do it! Every order is filled, and a star for needing no hint."
  expect tab.texts(css(".lot")) == ["2", "4", "2"]
  expect labels(tab, ".lot")
    == ["A piece of 2 for Mr Punch", "A piece of 4 for Judy", "A piece of 2 for Toby the Dog"]
  expect tab.count(role(:img, "Served")) == 3 and tab.count(css(".confetti")) == 1
}

test "a miss shows who went without, and which piece nobody wanted" {
  tab = open_tab("/")
  click_pegs(tab, [top_peg])
  bite_and_wait(tab)
  expect remark(tab) == "Oh dear! 2 pieces, and 1 of 3 orders filled."
  expect labels(tab, ".lot") == ["A piece of 2 for Mr Punch", "A piece of 6 for nobody"]
  expect tab.texts(css(".let_down .customer")) == ["Judy", "Toby the Dog"]
  expect tab.count(css(".confetti")) == 0
}

test "a bite with nothing across the line leaves the string whole" {
  tab = open_tab("/")
  bite_and_wait(tab)
  expect remark(tab) == "He bit thin air! The string has to cross the red line."
  expect labels(tab, ".lot") == ["A piece of 8 for nobody"]
}

test "the ledge measures the pieces that a bite would leave" {
  tab = open_tab("/")
  expect tab.texts(css(".measures span")) == ["8 in the coil"]
  click_pegs(tab, [top_peg])
  expect tab.texts(css(".measures span")) == ["2", "2", "+4 in the coil"]
  expect tab.count(css(".portion")) == 2
  click_pegs(tab, [right_peg])
  expect tab.texts(css(".measures span")) == ["2", "4", "2"]
}

test "a peg that's out of reach says why" {
  tab = open_tab("/?level=2")
  click_pegs(tab, [at(7, -1)])
  expect remark(tab) == "The string only runs straight along the holes. Try a ringed peg."
  click_pegs(tab, [at(10, 2)])
  expect remark(tab) == "There's another peg in the way." and wound_count(tab) == 0
  click_pegs(tab, [at(6, 2), at(10, 2), at(7, -1), at(11, -1)])
  expect remark(tab) == "That takes 2 sausages, and the coil has 0." and wound_count(tab) == 3
}

test "the sound stays off once it's turned off" {
  tab = open_tab("/")
  expect tab.attribute("Sound", "aria-pressed") == "true"
  tab.click("Sound")
  tab.reload()
  expect tab.attribute("Sound", "aria-pressed") == "false"
}
