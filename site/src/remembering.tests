// What the page remembers of a level between visits.
import json
import test_tabs { BrowserTab, css, open_tab, role, wait }
import ./draft { Draft }
import ./playing {
  award, bite_and_wait, chalk, go_to_level, marks, open_in_silence, plain_win, press_pegs, remark,
  win, wound_count,
}
import ./programme
import ./progress { Progress }
import ./samples { answer_to, at, first_answer, right_peg, second_answer, top_peg }

with test_tabs

fn coil(tab: BrowserTab) -> Text { tab.texts(css(".coiled")).join("") }

test "a hint counts through a reload and another level, until its level is won" {
  tab = open_tab("/?level=1")
  tab.click("Hint")
  tab.reload()
  go_to_level(tab, 2)
  go_to_level(tab, 1)
  win(tab, first_answer)
  expect remark(tab) == plain_win and award(tab, 1) == :tick
  tab.click("See my winding")
  bite_and_wait(tab)
  expect remark(tab) == plain_win and award(tab, 1) == :tick
  tab.reload()
  expect wound_count(tab) == 0
  win(tab, first_answer)
  expect award(tab, 1) == :star
}

test "a hint counts in a tab that was already open on its level" {
  (first, second) = (open_tab("/?level=1"), open_tab("/?level=1"))
  first.click("Hint")
  win(second, first_answer)
  expect remark(second) == plain_win and award(second, 1) == :tick
  second.click("See my winding")
  bite_and_wait(second)
  expect award(second, 1) == :tick
}

test "a hint counts in a tab that slept through it, and whatever its text has become" {
  tab = open_tab("/?level=1")
  tab.store(:local, "unfinished/hint/Level 1", each("true", "", "sausages"), is_heard: false)
  win(tab, first_answer)
  expect remark(tab) == plain_win
}

test "Hint's key does nothing during a bite, so the next visit can earn a star" {
  tab = open_tab("/?level=1")
  win(tab, first_answer)
  tab.press("h")
  tab.reload()
  win(tab, first_answer)
  expect remark(tab).ends_with("a star for needing no hint.")
}

test "How to play says how a star is lost and won again" {
  tab = open_tab("/")
  tab.click("How to play")
  expect tab.has_text(role(:dialog), "A hint loses you that star until you've won the level")
  expect tab.has_text(role(:dialog), "come back to the level and solve it with no hint")
}

test "a winding that's moved after a hinted win is kept, with its hint" {
  tab = open_tab("/?level=1")
  tab.click("Hint")
  win(tab, first_answer)
  tab.click("See my winding")
  tab.click("Unwind")
  tab.reload()
  expect wound_count(tab) == 1
  expect tab.attribute("Peg 2 above the line, hole 5", "aria-pressed") == "true"
  press_pegs(tab, [right_peg])
  bite_and_wait(tab)
  expect remark(tab) == plain_win and award(tab, 1) == :tick
}

test "each level keeps its winding through a miss, a reload and Back, until Start over" {
  tab = open_tab("/?level=18")
  pegs = [
    "Peg 2 below the line, hole 5",
    "Peg 1 below the line, hole 5",
    "Peg 2 above the line, hole 4",
    "Peg 2 below the line, hole 2",
  ]
  for peg in pegs { tab.press_in(peg, "enter") }
  before = tab.screen()
  tab.click("Bite!")
  wait(1s)
  tab.reload()
  expect tab.screen() == before and wound_count(tab) == 4 and coil(tab) == "+17 in the coil"
  expect pegs.all(peg => tab.attribute(peg, "aria-pressed") == "true")
  expect tab.count(css("#stage.winding")) == 1 and remark(tab) == programme.scripts[17].patter

  go_to_level(tab, 2)
  tab.press_in("Peg 1 above the line, hole 3", "enter")
  tab.back()
  expect tab.screen() == before
  tab.click("Unwind")
  expect coil(tab) == "+21 in the coil"
  tab.click("Start over")
  tab.reload()
  expect coil(tab) == "27 in the coil"
  go_to_level(tab, 2)
  expect wound_count(tab) == 1 and coil(tab) == "+4 in the coil"
}

test "an encore keeps its winding and its hint apart from the level of its number" {
  tab = open_tab("/?encore=1")
  answer = answer_to(:encore(1))
  tab.click("Hint")
  press_pegs(tab, answer[..2])
  tab.visit("/?level=1")
  win(tab, first_answer)
  expect award(tab, 1) == :star
  tab.visit("/?encore=1")
  expect wound_count(tab) == 2
  win(tab, answer[2..])
  expect remark(tab) == plain_win
}

test "a winding that can't be wound starts at the hook, and nothing else is lost" {
  tab = open_tab("/?level=2")
  win(tab, second_answer)
  tab.click("See my winding")
  tab.click("Unwind")
  go_to_level(tab, 1)
  press_pegs(tab, [top_peg])
  tab.click("Hint")
  key = "unfinished/winding/Level 1"
  kept = tab.stored(:local, key) else panic("the winding was just made")
  damaged = each(kept.replace(`"column":8`, `"column":6`), kept.first_bytes(kept.size - 9), "")
  tab.store(:local, key, damaged)
  tab.reload()
  expect wound_count(tab) == 0
  win(tab, first_answer)
  expect award(tab, 1) == :tick and award(tab, 2) == :star
  go_to_level(tab, 2)
  expect wound_count(tab) == 2
}

test "two tabs keep a level's winding and its chalk apart" {
  (first, second) = (open_tab("/?level=2"), open_tab("/?level=2"))
  press_pegs(first, [at(5, -1)])
  chalk(second, [5])
  expect marks(first).is_empty() and wound_count(second) == 0
  press_pegs(first, [at(7, -1)])
  second.reload()
  expect wound_count(second) == 2 and marks(second) == ["Joint 5, ahead"]
  second.click("Start over")
  second.reload()
  expect wound_count(second) == 0 and marks(second) == ["Joint 5, ahead"]
  second.click("Wipe chalk")
  second.reload()
  expect marks(second).is_empty()
}

test "chalking after a hinted win keeps the chalk and the hint, but not the winding" {
  tab = open_tab("/?level=1")
  tab.click("Hint")
  win(tab, first_answer)
  tab.click("See my winding")
  chalk(tab, [2])
  tab.reload()
  expect wound_count(tab) == 0 and marks(tab) == ["Joint 2, ahead"]
  win(tab, first_answer)
  expect remark(tab) == plain_win and award(tab, 1) == :tick
}

type Meanwhile = nothing | chalked | wiped

test "a move after a win keeps the chalk again, unless another tab has changed it since" {
  first = open_tab("/?level=1")
  chalk(first, [2])
  second = open_tab("/?level=1")
  win(first, first_answer)
  press_pegs(second, [top_peg])
  meanwhile = each(Meanwhile.all)
  if meanwhile == :chalked { chalk(second, [2, 5]) }
  if meanwhile == :wiped { second.click("Wipe chalk") }
  first.click("See my winding")
  first.click("Start over")
  first.reload()
  expect marks(first).join("") == match meanwhile {
    :nothing => "Joint 2, ahead"
    :chalked => "Joint 5, ahead"
    :wiped => ""
  }
}

test "a move after a win keeps no chalk if another tab has chalked since, though that tab won too" {
  (first, second) = (open_tab("/?level=1"), open_tab("/?level=1"))
  chalk(first, [3])
  win(first, first_answer)
  is_second_idle = each(false, true)
  if not is_second_idle {
    chalk(second, [5])
    win(second, first_answer)
  }

  first.click("See my winding")
  first.click("Unwind")
  first.reload()
  expect marks(first).join("") == if is_second_idle { "Joint 3, missed" } else { "" }
  expect wound_count(first) == 1
}

test "chalk that's damaged or doesn't fit the string is dropped, and nothing else is lost" {
  tab = open_in_silence("/?level=2")
  chalk(tab, [3])
  go_to_level(tab, 1)
  press_pegs(tab, [top_peg])
  chalk(tab, [2, 6])
  tab.click("Hint")

  // Players' browsers hold this text.
  (key, kept) = ("unfinished/chalk/Level 1", `{"joints":[2,6]}`)
  expect tab.stored(:local, key) == kept
  tab.store(
    :local,
    key,
    each(
      ["8", "0", "-1", "1.5", "null", "9".repeat(30), "6]"].map(it => kept.replace("6", it)) + [""]
    ),
  )
  tab.reload()
  expect wound_count(tab) == 1 and marks(tab).is_empty()
  win(tab, first_answer)
  expect remark(tab) == plain_win
  go_to_level(tab, 2)
  expect marks(tab) == ["Joint 3, ahead"]
}

test "an encore keeps its chalk apart from the level of its number" {
  tab = open_tab("/?encore=1")
  chalk(tab, [4])
  tab.visit("/?level=1")
  expect marks(tab).is_empty()
  tab.visit("/?encore=1")
  expect marks(tab) == ["Joint 4, ahead"]
}
