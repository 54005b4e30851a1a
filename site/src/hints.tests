// Hints, and the stars that they cost.
import test_tabs { css, open_tab, role }
import ./playing {
  award, bite_and_wait, chalk, go_to_level, plain_win, press_pegs, remark, win, wound_count,
}
import ./samples { first_answer, right_peg, second_answer }

with test_tabs

test "a hint points at a peg until the player moves" {
  tab = open_tab("/")
  press_pegs(tab, [right_peg])
  tab.click("Hint")
  expect remark(tab) == "Psst! That way won't work. Go back to the peg under the arrow."
  expect tab.name_of(css(".hint")) == "Hint: Peg 2 below the line, hole 3"
  tab.click("Unwind")
  expect tab.count(css(".hint")) == 0
  tab.press("h")
  expect remark(tab) == "Psst! Wind on to the peg under the arrow."
  expect tab.attribute(css(".hint"), "transform")
    == tab.attribute("Peg 2 above the line, hole 5", "transform")
  press_pegs(tab, first_answer)
  tab.click("Hint")
  expect remark(tab) == "Psst! You've got it. Let him bite!"
}

test "a hint forfeits the star even after starting over, but it can be won on another visit" {
  tab = open_tab("/?level=1")
  tab.click("Hint")
  tab.press("r")
  win(tab, first_answer)
  expect remark(tab) == plain_win
  tab.click("Programme")
  expect tab.name_of(css(".award")) == "Solved"
  tab.reload()
  win(tab, first_answer)
  tab.click("Programme")
  expect tab.name_of(css(".award")) == "Solved without a hint"
}

test "a hint stays counted after a miss, and after choosing the same level again" {
  tab = open_tab("/")
  tab.click("Hint")
  bite_and_wait(tab)
  tab.click("Tie them up and try again")
  tab.click("Programme")
  tab.click("1 First Bite")
  win(tab, first_answer)
  expect tab.stored(:local, "progress") == `{"solved":["Level 1"],"starred":[]}`

  // The next level is a new round.
  tab.click("Next level")
  win(tab, second_answer)
  expect tab.stored(:local, "progress") == `{"solved":["Level 1","Level 2"],"starred":["Level 2"]}`
}

test "a hint counts through a reload and another level, until its level is won" {
  tab = open_tab("/?level=1")
  tab.click("Hint")
  tab.reload()
  go_to_level(tab, 2)
  go_to_level(tab, 1)
  win(tab, first_answer)
  expect remark(tab) == plain_win and award(tab, 1) == :tick
  tab.click("See my winding")
  bite_and_wait(tab)
  expect remark(tab) == plain_win and award(tab, 1) == :tick
  tab.reload()
  expect wound_count(tab) == 0
  win(tab, first_answer)
  expect award(tab, 1) == :star
}

test "a hint counts in a tab that was already open on its level" {
  (first, second) = (open_tab("/?level=1"), open_tab("/?level=1"))
  first.click("Hint")
  win(second, first_answer)
  expect remark(second) == plain_win and award(second, 1) == :tick
  second.click("See my winding")
  bite_and_wait(second)
  expect award(second, 1) == :tick
}

test "a hint counts in a tab that slept through it, and whatever its text has become" {
  tab = open_tab("/?level=1")
  tab.store(:local, "unfinished/hint/Level 1", each("true", "", "sausages"), is_heard: false)
  win(tab, first_answer)
  expect remark(tab) == plain_win
}

test "Hint's key does nothing during a bite, so the next visit can earn a star" {
  tab = open_tab("/?level=1")
  win(tab, first_answer)
  tab.press("h")
  tab.reload()
  win(tab, first_answer)
  expect remark(tab).ends_with("a star for needing no hint.")
}

test "How to play says how a star is lost and won again" {
  tab = open_tab("/")
  tab.click("How to play")
  expect tab.has_text(role(:dialog), "A hint loses you that star until you've won the level")
  expect tab.has_text(role(:dialog), "come back to the level and solve it with no hint")
}

test "chalking and wiping leave a hint's arrow, and what the butcher says" {
  tab = open_tab("/?level=1")
  tab.click("Hint")
  chalk(tab, [2])
  tab.click("Wipe chalk")
  expect tab.name_of(css(".hint")) == "Hint: Peg 2 above the line, hole 5"
  expect remark(tab) == "Psst! Wind on to the peg under the arrow."
}
