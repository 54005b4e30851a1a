// What the page remembers of a level between visits.
import test_tabs { BrowserTab, open_tab, role }
import ./playing { award, bite_and_wait, go_to_level, press_pegs, remark, wound_count }
import ./samples { at }

with test_tabs

const plain_win = "That's the way to do it! Every order is filled."

fn win_first_level(tab: BrowserTab) {
  press_pegs(tab, [at(8, -2), at(12, 2)])
  bite_and_wait(tab)
}

test "a hint counts through a reload and another level, until its level is won" {
  tab = open_tab("/?level=1")
  tab.click("Hint")
  tab.reload()
  go_to_level(tab, 2)
  go_to_level(tab, 1)
  win_first_level(tab)
  expect remark(tab) == plain_win and award(tab, 1) == :tick
  tab.click("See my winding")
  bite_and_wait(tab)
  expect remark(tab) == plain_win and award(tab, 1) == :tick
  tab.reload()
  expect wound_count(tab) == 0
  win_first_level(tab)
  expect award(tab, 1) == :star
}

test "a hint counts in a tab that was already open on its level" {
  (first, second) = (open_tab("/?level=1"), open_tab("/?level=1"))
  first.click("Hint")
  win_first_level(second)
  expect remark(second) == plain_win and award(second, 1) == :tick
  second.click("See my winding")
  bite_and_wait(second)
  expect award(second, 1) == :tick
}

test "with storage full, a hint still counts in its tab" {
  tab = open_tab("/?level=1")
  tab.set_storage_full(true)
  tab.click("Hint")
  go_to_level(tab, 2)
  tab.back()
  win_first_level(tab)
  expect remark(tab) == plain_win
}

test "a hint counts in a tab that slept through it, and whatever its text has become" {
  tab = open_tab("/?level=1")
  tab.store(:local, "unfinished/hint/Level 1", each("true", "", "sausages"), is_heard: false)
  win_first_level(tab)
  expect remark(tab) == plain_win
}

test "Hint's key does nothing during a bite, so the next visit can earn a star" {
  tab = open_tab("/?level=1")
  win_first_level(tab)
  tab.press("h")
  tab.reload()
  win_first_level(tab)
  expect remark(tab).ends_with("a star for needing no hint.")
}

test "How to play says how a star is lost and won again" {
  tab = open_tab("/")
  tab.click("How to play")
  expect tab.has_text(role(:dialog), "A hint loses you that star until you've won the level")
  expect tab.has_text(role(:dialog), "come back to the level and solve it with no hint")
}
