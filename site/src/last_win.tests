// How I won, the button that shows the winding of a level's last win.
import test_tabs { BrowserTab, css, open_blank_tab, open_tab, role, wait }
import ./grid { Spot }
import ./playing {
  award, bite_and_wait, chalk, go_to_level, is_wound_round, marks, open_in_silence, plain_win,
  press_pegs, remark, win, wound_count,
}
import ./samples { answer_to, at, eighth_answer, first_answer, second_answer, spare_eighth_peg }

with test_tabs

const longer_eighth_answer = eighth_answer + [spare_eighth_peg]

fn shows_win(tab: BrowserTab, pegs: [Spot]) -> Bool {
  tab.click("How I won")
  is_wound_round(tab, pegs)
}

test "a won level's winding can be shown, and wins again" {
  tab = open_tab("/")
  expect not tab.is_visible("How I won")
  win(tab, first_answer)
  tab.click("Next level")
  expect not tab.is_visible("How I won")
  tab.back()
  expect wound_count(tab) == 0
  expect shows_win(tab, first_answer) and tab.is_disabled("How I won")
  expect tab.texts(css(".measures span")) == ["2", "4", "2"]
  expect tab.texts(css(".portion .buyer")).size == 3 and tab.count(css(".unwanted")) == 0
  bite_and_wait(tab)
  expect remark(tab).ends_with("a star for needing no hint.") and award(tab, 1) == :star
}

test "showing a win is a move, which is kept, leaves the chalk and can be unwound" {
  tab = open_tab("/?level=2")
  win(tab, second_answer)
  tab.reload()
  press_pegs(tab, [at(6, 2)])
  chalk(tab, [2, 4])
  tab.click("How I won")
  for _ in 0..2 {
    expect is_wound_round(tab, second_answer) and tab.is_disabled("How I won")
    expect marks(tab) == ["Joint 2, met", "Joint 4, missed"]
    tab.reload()
  }

  tab.click("Unwind")
  expect is_wound_round(tab, second_answer[..2]) and tab.is_enabled("How I won")
}

test "a win that replaces a winding of the same length is kept too" {
  tab = open_tab("/?level=2")
  win(tab, second_answer)
  tab.reload()
  press_pegs(tab, [at(6, 2), at(10, 2), at(7, -1)])
  expect tab.count(css(".coiled")) == 0
  tab.click("How I won")
  tab.reload()
  expect is_wound_round(tab, second_answer)
}

test "the button is disabled through a miss, which leaves the win remembered" {
  tab = open_tab("/?level=1")
  win(tab, first_answer)
  tab.reload()
  press_pegs(tab, first_answer[..1])
  tab.click("Bite!")
  for _ in 0..4 {
    expect tab.is_disabled("How I won")
    wait(700ms)
  }

  tab.click("Tie them up and try again")
  tab.click("Start over")
  tab.reload()
  expect shows_win(tab, first_answer)
}

test "a first win's button waits for the applause, and works in the same visit" {
  tab = open_tab("/?level=1")
  press_pegs(tab, first_answer)
  tab.click("Bite!")
  for _ in 0..2 {
    expect not tab.is_visible("How I won")
    wait(1s)
  }

  expect tab.is_disabled("How I won")
  tab.click("See my winding")
  expect tab.is_disabled("How I won")
  tab.click("Start over")
  expect shows_win(tab, first_answer)

  // The keys still work, though the button that had the focus is now disabled.
  tab.press("u")
  expect wound_count(tab) == 1
}

test "the latest win is remembered, whichever tab made it" {
  (first, second) = (open_tab("/?level=8"), open_tab("/?level=8"))
  win(first, eighth_answer)
  expect wound_count(second) == 0
  win(second, longer_eighth_answer)

  // Showing the first tab's older win doesn't make it the latest.
  first.click("See my winding")
  first.click("Unwind")
  expect shows_win(first, eighth_answer)
  first.reload()
  expect shows_win(first, longer_eighth_answer)
}

test "a save from before wins were remembered keeps its star, and has no button until a win" {
  tab = open_blank_tab()
  tab.store(:local, "progress", `{"solved":["Level 1"],"starred":["Level 1"]}`)
  tab.visit("/?level=1")
  expect award(tab, 1) == :star and not tab.is_visible("How I won")
  win(tab, first_answer)
  tab.reload()
  expect shows_win(tab, first_answer)
}

test "a last win that's damaged or doesn't win has no button, and nothing else is lost" {
  tab = open_in_silence("/?level=1")
  win(tab, first_answer)
  tab.click("Next level")
  win(tab, second_answer)
  tab.click("See my winding")
  tab.click("Unwind")
  chalk(tab, [2])

  // Players' browsers hold this text.
  key = "unfinished/answer/Level 2"
  last_peg = `,{"column":10,"row":2}`
  kept =
    `{"level":"Level 2","pegs":[{"column":2,"row":2},{"column":5,"row":-1},{"column":7,"row":-1}`
      + last_peg
      + `],"was_hinted":false}`
  expect tab.stored(:local, key) == kept
  damaged = each(
    kept.replace(last_peg, ""),
    kept.replace("Level", "Encore"),
    kept.replace("10", "9".repeat(30)),
    kept.replace(`,"was_hinted":false`, ""),
    "",
  )
  tab.store(:local, key, damaged)
  tab.reload()
  expect not tab.is_visible("How I won") and wound_count(tab) == 2 and marks(tab).size == 1
  go_to_level(tab, 1)
  expect shows_win(tab, first_answer) and award(tab, 1) == :star and award(tab, 2) == :star
}

test "a level that the programme doesn't show as won has no button" {
  tab = open_tab("/?level=1")
  win(tab, first_answer)
  tab.store(:local, "progress", none)
  tab.reload()
  expect not tab.is_visible("How I won")
}

test "an encore remembers its win apart from the level of its number" {
  tab = open_tab("/?encore=1")
  answer = answer_to(:encore(1))
  win(tab, answer)
  tab.visit("/?level=1")
  expect not tab.is_visible("How I won")
  win(tab, first_answer)
  tab.visit("/?encore=1")
  expect shows_win(tab, answer)
}

type Afterward = nothing | reload | start_over

test "showing a hinted win earns no star, but a later visit that doesn't show it can" {
  tab = open_tab("/?level=1")
  tab.click("Hint")
  win(tab, first_answer)
  tab.reload()
  tab.click("How I won")
  match each(Afterward.all) {
    :nothing => {}
    :reload => tab.reload()
    :start_over => tab.click("Start over")
  }

  win(tab, first_answer[wound_count(tab)..])
  expect remark(tab) == plain_win and award(tab, 1) == :tick
  tab.reload()
  win(tab, first_answer)
  expect award(tab, 1) == :star
}

test "How to play explains the button, and what it does to a star" {
  tab = open_tab("/")
  tab.click("How to play")
  expect tab.has_text(role(:dialog), "puts the winding of your latest win back on the pegs")
  expect tab.has_text(role(:dialog), "If that win had a hint, showing it counts as that hint again")
}
