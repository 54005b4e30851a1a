// The chalk that each level keeps between visits, and what a win does to it.
import test_tabs { open_blank_tab, open_tab, wait }
import ./playing {
  award, chalk, go_to_level, is_wound_round, marks, open_in_silence, plain_win, press_pegs, remark,
  store_wins, win, wound_count,
}
import ./samples { at, first_answer, top_peg }

with test_tabs

test "two tabs keep a level's winding and its chalk apart" {
  (first, second) = (open_tab("/?level=2"), open_tab("/?level=2"))
  press_pegs(first, [at(5, -1)])
  chalk(second, [5])
  expect marks(first).is_empty() and wound_count(second) == 0
  press_pegs(first, [at(7, -1)])
  second.reload()
  expect wound_count(second) == 2 and marks(second) == ["Joint 5, ahead"]
  second.click("Start over")
  second.reload()
  expect wound_count(second) == 0 and marks(second) == ["Joint 5, ahead"]
  second.click("Wipe chalk")
  second.reload()
  expect marks(second).is_empty()
}

test "chalking after a hinted win keeps the chalk and the hint, but not the winding" {
  tab = open_tab("/?level=1")
  tab.click("Hint")
  win(tab, first_answer)
  tab.click("See my winding")
  chalk(tab, [2])
  tab.reload()
  expect wound_count(tab) == 0 and marks(tab) == ["Joint 2, ahead"]
  win(tab, first_answer)
  expect remark(tab) == plain_win and award(tab, 1) == :tick
}

type Meanwhile = nothing | chalked | wiped

test "a move after a win keeps the chalk again, unless another tab has changed it since" {
  first = open_tab("/?level=1")
  chalk(first, [2])
  second = open_tab("/?level=1")
  win(first, first_answer)
  press_pegs(second, [top_peg])
  meanwhile = each(Meanwhile.all)
  if meanwhile == :chalked { chalk(second, [2, 5]) }
  if meanwhile == :wiped { second.click("Wipe chalk") }
  first.click("See my winding")
  first.click("Start over")
  first.reload()
  expect marks(first).join("") == match meanwhile {
    :nothing => "Joint 2, ahead"
    :chalked => "Joint 5, ahead"
    :wiped => ""
  }
}

test "a move after a win keeps no chalk if another tab has chalked since, though that tab won too" {
  (first, second) = (open_tab("/?level=1"), open_tab("/?level=1"))
  chalk(first, [3])
  win(first, first_answer)
  is_second_idle = each(false, true)
  if not is_second_idle {
    chalk(second, [5])
    win(second, first_answer)
  }

  first.click("See my winding")
  first.click("Unwind")
  first.reload()
  expect marks(first).join("") == if is_second_idle { "Joint 3, missed" } else { "" }
  expect wound_count(first) == 1
}

test "chalk that's damaged or doesn't fit the string is dropped, and nothing else is lost" {
  tab = open_in_silence("/?level=2")
  chalk(tab, [3])
  go_to_level(tab, 1)
  press_pegs(tab, [top_peg])
  chalk(tab, [2, 6])
  tab.click("Hint")

  // Players' browsers hold this text.
  (key, kept) = ("unfinished/chalk/Level 1", `{"joints":[2,6]}`)
  expect tab.stored(:local, key) == kept
  tab.store(
    :local,
    key,
    each(
      ["8", "0", "-1", "1.5", "null", "9".repeat(30), "6]"].map(it => kept.replace("6", it)) + [""]
    ),
  )
  tab.reload()
  expect wound_count(tab) == 1 and marks(tab).is_empty()
  win(tab, first_answer)
  expect remark(tab) == plain_win
  go_to_level(tab, 2)
  expect marks(tab) == ["Joint 3, ahead"]
}

test "an encore keeps its chalk apart from the level of its number" {
  tab = open_tab("/?encore=1")
  chalk(tab, [4])
  tab.visit("/?level=1")
  expect marks(tab).is_empty()
  tab.visit("/?encore=1")
  expect marks(tab) == ["Joint 4, ahead"]
}

test "a note that an earlier win left is no chalk, and showing that win brings none back" {
  tab = open_blank_tab()
  store_wins(tab, [1])

  // Players' browsers hold this text.
  (key, note) = ("unfinished/chalk/Level 1", "cleared at 2027-01-09T09:00:00Z")
  tab.store(:local, key, note)
  tab.visit("/?level=1")
  expect wound_count(tab) == 0 and marks(tab).is_empty()
  tab.click("How I won")
  expect is_wound_round(tab, first_answer) and marks(tab).is_empty()
  tab.press("b")
  wait(2s)
  expect remark(tab) == plain_win and tab.stored(:local, key) == note
}

test "only the visit that won can bring its chalk back" {
  tab = open_tab("/?level=1")
  chalk(tab, [2])
  win(tab, first_answer)
  note = tab.stored(:local, "unfinished/chalk/Level 1") else panic("the win cleared a mark")
  expect note.starts_with("cleared at ")
  go_to_level(tab, 2)
  tab.back()
  press_pegs(tab, [top_peg])
  expect marks(tab).is_empty() and tab.stored(:local, "unfinished/chalk/Level 1") == note
}
