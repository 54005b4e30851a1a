// What the page remembers of a level between visits.
import test_tabs { BrowserTab, css, open_tab }
import ./playing { award, bite_and_wait, go_to_level, press_pegs, remark, wound_count }
import ./samples { at }

with test_tabs

const plain_win = "That's the way to do it! Every order is filled."

fn win_first_level(tab: BrowserTab) {
  press_pegs(tab, [at(8, -2), at(12, 2)])
  bite_and_wait(tab)
}

test "a hint counts through a reload and another level, until its level is won" {
  tab = open_tab("/?level=1")
  tab.click("Hint")
  tab.reload()
  go_to_level(tab, 2)
  go_to_level(tab, 1)
  win_first_level(tab)
  expect remark(tab) == plain_win and award(tab, 1) == :tick
  tab.click("See my winding")
  bite_and_wait(tab)
  expect remark(tab) == plain_win and award(tab, 1) == :tick
  tab.reload()
  expect wound_count(tab) == 0
  win_first_level(tab)
  expect award(tab, 1) == :star
}

test "a hint counts in a tab that was already open on its level" {
  (first, second) = (open_tab("/?level=1"), open_tab("/?level=1"))
  first.click("Hint")
  win_first_level(second)
  expect remark(second) == plain_win and award(second, 1) == :tick
  second.click("See my winding")
  bite_and_wait(second)
  expect award(second, 1) == :tick
}
