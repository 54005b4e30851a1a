// The half-finished winding that each level keeps between visits.
import test_tabs { BrowserTab, css, open_tab, wait }
import ./playing {
  award, bite_and_wait, go_to_level, plain_win, press_pegs, remark, win, wound_count,
}
import ./programme
import ./samples { answer_to, first_answer, right_peg, second_answer, top_peg }

with test_tabs

fn coil(tab: BrowserTab) -> Text { tab.texts(css(".coiled")).join("") }

test "each level keeps its winding through a miss, a reload and Back, until Start over" {
  tab = open_tab("/?level=18")
  pegs = [
    "Peg 2 below the line, hole 5",
    "Peg 1 below the line, hole 5",
    "Peg 2 above the line, hole 4",
    "Peg 2 below the line, hole 2",
  ]
  for peg in pegs { tab.press_in(peg, "enter") }
  before = tab.screen()
  tab.click("Bite!")
  wait(1s)
  tab.reload()
  expect tab.screen() == before and wound_count(tab) == 4 and coil(tab) == "+17 in the coil"
  expect pegs.all(peg => tab.attribute(peg, "aria-pressed") == "true")
  expect tab.count(css("#stage.winding")) == 1 and remark(tab) == programme.scripts[17].patter

  go_to_level(tab, 2)
  tab.press_in("Peg 1 above the line, hole 3", "enter")
  tab.back()
  expect tab.screen() == before
  tab.click("Unwind")
  expect coil(tab) == "+21 in the coil"
  tab.click("Start over")
  tab.reload()
  expect coil(tab) == "27 in the coil"
  go_to_level(tab, 2)
  expect wound_count(tab) == 1 and coil(tab) == "+4 in the coil"
}

test "a winding that's moved after a hinted win is kept, with its hint" {
  tab = open_tab("/?level=1")
  tab.click("Hint")
  win(tab, first_answer)
  tab.click("See my winding")
  tab.click("Unwind")
  tab.reload()
  expect wound_count(tab) == 1
  expect tab.attribute("Peg 2 above the line, hole 5", "aria-pressed") == "true"
  press_pegs(tab, [right_peg])
  bite_and_wait(tab)
  expect remark(tab) == plain_win and award(tab, 1) == :tick
}

test "an encore keeps its winding and its hint apart from the level of its number" {
  tab = open_tab("/?encore=1")
  answer = answer_to(:encore(1))
  tab.click("Hint")
  press_pegs(tab, answer[..2])
  tab.visit("/?level=1")
  win(tab, first_answer)
  expect award(tab, 1) == :star
  tab.visit("/?encore=1")
  expect wound_count(tab) == 2
  win(tab, answer[2..])
  expect remark(tab) == plain_win
}

test "a winding that can't be wound starts at the hook, and nothing else is lost" {
  tab = open_tab("/?level=2")
  win(tab, second_answer)
  tab.click("See my winding")
  tab.click("Unwind")
  go_to_level(tab, 1)
  press_pegs(tab, [top_peg])
  tab.click("Hint")
  key = "unfinished/winding/Level 1"
  kept = tab.stored(:local, key) else panic("the winding was just made")
  damaged = each(kept.replace(`"column":8`, `"column":6`), kept.first_bytes(kept.size - 9), "")
  tab.store(:local, key, damaged)
  tab.reload()
  expect wound_count(tab) == 0
  win(tab, first_answer)
  expect award(tab, 1) == :tick and award(tab, 2) == :star
  go_to_level(tab, 2)
  expect wound_count(tab) == 2
}
