// What the page remembers of a level between visits.
import json
import test_tabs { BrowserTab, css, open_tab, role, wait }
import ./draft { Draft }
import ./playing {
  Award, award, bite_and_wait, chalk, go_to_level, marks, open_in_silence, press_pegs, remark,
  warns_of_unsaved_win, win, wound_count,
}
import ./programme
import ./progress { Progress }
import ./samples {
  answer_to, at, eighth_answer, first_answer, right_peg, second_answer, spare_eighth_peg, top_peg,
  winning_draft,
}

with test_tabs

const plain_win = "That's the way to do it! Every order is filled."

fn coil(tab: BrowserTab) -> Text { tab.texts(css(".coiled")).join("") }

test "a hint counts through a reload and another level, until its level is won" {
  tab = open_tab("/?level=1")
  tab.click("Hint")
  tab.reload()
  go_to_level(tab, 2)
  go_to_level(tab, 1)
  win(tab, first_answer)
  expect remark(tab) == plain_win and award(tab, 1) == :tick
  tab.click("See my winding")
  bite_and_wait(tab)
  expect remark(tab) == plain_win and award(tab, 1) == :tick
  tab.reload()
  expect wound_count(tab) == 0
  win(tab, first_answer)
  expect award(tab, 1) == :star
}

test "a hint counts in a tab that was already open on its level" {
  (first, second) = (open_tab("/?level=1"), open_tab("/?level=1"))
  first.click("Hint")
  win(second, first_answer)
  expect remark(second) == plain_win and award(second, 1) == :tick
  second.click("See my winding")
  bite_and_wait(second)
  expect award(second, 1) == :tick
}

test "with storage full, a hint still counts in its tab" {
  tab = open_tab("/?level=1")
  tab.set_storage_full(true)
  tab.click("Hint")
  go_to_level(tab, 2)
  tab.back()
  win(tab, first_answer)
  expect remark(tab) == plain_win
}

test "a hint counts in a tab that slept through it, and whatever its text has become" {
  tab = open_tab("/?level=1")
  tab.store(:local, "unfinished/hint/Level 1", each("true", "", "sausages"), is_heard: false)
  win(tab, first_answer)
  expect remark(tab) == plain_win
}

test "Hint's key does nothing during a bite, so the next visit can earn a star" {
  tab = open_tab("/?level=1")
  win(tab, first_answer)
  tab.press("h")
  tab.reload()
  win(tab, first_answer)
  expect remark(tab).ends_with("a star for needing no hint.")
}

test "How to play says how a star is lost and won again" {
  tab = open_tab("/")
  tab.click("How to play")
  expect tab.has_text(role(:dialog), "A hint loses you that star until you've won the level")
  expect tab.has_text(role(:dialog), "come back to the level and solve it with no hint")
}

test "a winding that's moved after a hinted win is kept, with its hint" {
  tab = open_tab("/?level=1")
  tab.click("Hint")
  win(tab, first_answer)
  tab.click("See my winding")
  tab.click("Unwind")
  tab.reload()
  expect wound_count(tab) == 1
  expect tab.attribute("Peg 2 above the line, hole 5", "aria-pressed") == "true"
  press_pegs(tab, [right_peg])
  bite_and_wait(tab)
  expect remark(tab) == plain_win and award(tab, 1) == :tick
}

test "each level keeps its winding through a miss, a reload and Back, until Start over" {
  tab = open_tab("/?level=18")
  pegs = [
    "Peg 2 below the line, hole 5",
    "Peg 1 below the line, hole 5",
    "Peg 2 above the line, hole 4",
    "Peg 2 below the line, hole 2",
  ]
  for peg in pegs { tab.press_in(peg, "enter") }
  before = tab.screen()
  tab.click("Bite!")
  wait(1s)
  tab.reload()
  expect tab.screen() == before and wound_count(tab) == 4 and coil(tab) == "+17 in the coil"
  expect pegs.all(peg => tab.attribute(peg, "aria-pressed") == "true")
  expect tab.count(css("#stage.winding")) == 1 and remark(tab) == programme.scripts[17].patter

  go_to_level(tab, 2)
  tab.press_in("Peg 1 above the line, hole 3", "enter")
  tab.back()
  expect tab.screen() == before
  tab.click("Unwind")
  expect coil(tab) == "+21 in the coil"
  tab.click("Start over")
  tab.reload()
  expect coil(tab) == "27 in the coil"
  go_to_level(tab, 2)
  expect wound_count(tab) == 1 and coil(tab) == "+4 in the coil"
}

test "an encore keeps its winding and its hint apart from the level of its number" {
  tab = open_tab("/?encore=1")
  answer = answer_to(:encore(1))
  tab.click("Hint")
  press_pegs(tab, answer[..2])
  tab.visit("/?level=1")
  win(tab, first_answer)
  expect award(tab, 1) == :star
  tab.visit("/?encore=1")
  expect wound_count(tab) == 2
  win(tab, answer[2..])
  expect remark(tab) == plain_win
}

const first_draft_key = "unfinished/winding/Level 1"

test "a winding that can't be wound starts at the hook, and nothing else is lost" {
  tab = open_tab("/?level=2")
  win(tab, second_answer)
  tab.click("See my winding")
  tab.click("Unwind")
  go_to_level(tab, 1)
  press_pegs(tab, [top_peg])
  tab.click("Hint")
  kept = tab.stored(:local, first_draft_key) else panic("the winding was just made")
  damaged = each(kept.replace(`"column":8`, `"column":6`), kept.first_bytes(kept.size - 9), "")
  tab.store(:local, first_draft_key, damaged)
  tab.reload()
  expect wound_count(tab) == 0
  win(tab, first_answer)
  expect award(tab, 1) == :tick and award(tab, 2) == :star
  go_to_level(tab, 2)
  expect wound_count(tab) == 2
}

test "with storage full, a winding lasts in its tab, and a reload finds the last that fitted" {
  tab = open_tab("/?level=2")
  press_pegs(tab, [at(5, -1)])
  tab.set_storage_full(true)
  press_pegs(tab, [at(7, -1)])
  go_to_level(tab, 1)
  tab.back()
  expect wound_count(tab) == 2 and not tab.has_text(css("body"), "couldn't be saved")
  tab.reload()
  expect wound_count(tab) == 1
}

test "a winding that didn't fit gives way to another tab's later move" {
  (first, second) = (open_tab("/?level=2"), open_tab("/?level=2"))
  first.set_storage_full(true)
  press_pegs(first, [at(5, -1), at(7, -1)])
  first.set_storage_full(false)
  press_pegs(second, [at(6, 2)])
  expect wound_count(first) == 2
  go_to_level(first, 1)
  first.back()
  expect wound_count(first) == 1
}

test "a hinted winding that didn't fit stays hinted, though another tab wins its level" {
  (first, second) = (open_tab("/?level=1"), open_tab("/?level=1"))
  win(second, first_answer)
  second.click("See my winding")
  first.click("Hint")
  first.set_storage_full(true)
  press_pegs(first, first_answer)
  go_to_level(first, 2)
  first.set_storage_full(false)
  bite_and_wait(second)
  first.back()
  bite_and_wait(first)
  expect remark(first) == plain_win
}

// Chromium lets a site store this many characters, counting its keys.
const quota = 5 * 1024 * 1024

fn leave_room(tab: BrowserTab, room: Int) {
  tab.store(:local, "filler", "")
  used = tab.stored_keys(:local).sum(key => Int(key.size) + (tab.stored(:local, key) else "").size)
  tab.store(:local, "filler", "x".repeat(quota - used - room))
}

// Level 2 is left with a hint and a winding, which may take the last of the room.
fn win_after_leaving_second_level(room: Int) -> BrowserTab {
  tab = open_tab("/?level=2")
  leave_room(tab, room)
  tab.click("Hint")
  press_pegs(tab, [at(5, -1), at(7, -1)])
  go_to_level(tab, 1)
  win(tab, first_answer)
  tab
}

test "a win is saved whenever it would have fitted without the windings and hints" {
  set_time_limit(2m)
  needed = `progress{"solved":["Level 1"],"starred":["Level 1"]}`.size
  room = each(needed - 1, needed, 150, 180, 400)

  // A slot stores a note of its own that tests can't see, so only a plain win shows what fits.
  plain = open_tab("/?level=1", browser: "another")
  press_pegs(plain, first_answer)
  plain.store(:local, first_draft_key, none)
  leave_room(plain, room)
  bite_and_wait(plain)
  is_saved = plain.stored(:local, "progress") is not none
  expect room == 150 or is_saved == (room >= needed)

  tab = win_after_leaving_second_level(room)
  expect warns_of_unsaved_win(tab) == not is_saved and tab.is_visible("Dismiss") == not is_saved

  // Whatever gave up its room lasts in this tab.
  go_to_level(tab, 2)
  expect wound_count(tab) == 2
  tab.visit("/?level=3")
  expect award(tab, 1) == if is_saved { Award.star } else { Award.no_award }
}

test "a winding gives up its room to a win before a hint does" {
  tab = win_after_leaving_second_level(210)
  tab.visit("/?level=2")
  expect wound_count(tab) == 0
  win(tab, second_answer)
  expect remark(tab) == plain_win
}

test "a win that can't be saved at all leaves the other levels' windings and hints stored" {
  tab = open_tab("/?level=2")
  tab.click("Hint")
  press_pegs(tab, [at(5, -1), at(7, -1)])
  go_to_level(tab, 1)
  tab.set_storage_full(true)
  win(tab, first_answer)
  expect warns_of_unsaved_win(tab)
  tab.visit("/?level=2")
  expect wound_count(tab) == 2 and tab.stored(:local, "unfinished/hint/Level 2") is not none
}

test "two tabs keep a level's winding and its chalk apart" {
  (first, second) = (open_tab("/?level=2"), open_tab("/?level=2"))
  press_pegs(first, [at(5, -1)])
  chalk(second, [5])
  expect marks(first).is_empty() and wound_count(second) == 0
  press_pegs(first, [at(7, -1)])
  second.reload()
  expect wound_count(second) == 2 and marks(second) == ["Joint 5, ahead"]
  second.click("Start over")
  second.reload()
  expect wound_count(second) == 0 and marks(second) == ["Joint 5, ahead"]
  second.click("Wipe chalk")
  second.reload()
  expect marks(second).is_empty()
}

test "chalking after a hinted win keeps the chalk and the hint, but not the winding" {
  tab = open_tab("/?level=1")
  tab.click("Hint")
  win(tab, first_answer)
  tab.click("See my winding")
  chalk(tab, [2])
  tab.reload()
  expect wound_count(tab) == 0 and marks(tab) == ["Joint 2, ahead"]
  win(tab, first_answer)
  expect remark(tab) == plain_win and award(tab, 1) == :tick
}

type Meanwhile = nothing | chalked | wiped

test "a move after a win keeps the chalk again, unless another tab has changed it since" {
  first = open_tab("/?level=1")
  chalk(first, [2])
  second = open_tab("/?level=1")
  win(first, first_answer)
  press_pegs(second, [top_peg])
  meanwhile = each(Meanwhile.all)
  if meanwhile == :chalked { chalk(second, [2, 5]) }
  if meanwhile == :wiped { second.click("Wipe chalk") }
  first.click("See my winding")
  first.click("Start over")
  first.reload()
  expect marks(first).join("") == match meanwhile {
    :nothing => "Joint 2, ahead"
    :chalked => "Joint 5, ahead"
    :wiped => ""
  }
}

test "a move after a win keeps no chalk if another tab has chalked since, though that tab won too" {
  (first, second) = (open_tab("/?level=1"), open_tab("/?level=1"))
  chalk(first, [3])
  win(first, first_answer)
  is_second_idle = each(false, true)
  if not is_second_idle {
    chalk(second, [5])
    win(second, first_answer)
  }

  first.click("See my winding")
  first.click("Unwind")
  first.reload()
  expect marks(first).join("") == if is_second_idle { "Joint 3, missed" } else { "" }
  expect wound_count(first) == 1
}

test "with storage full, a move after a win keeps the chalk in its tab" {
  tab = open_tab("/?level=1")
  chalk(tab, [2])
  tab.set_storage_full(true)
  win(tab, first_answer)
  tab.click("See my winding")
  tab.click("Start over")
  go_to_level(tab, 2)
  tab.back()
  expect marks(tab) == ["Joint 2, ahead"]
}

test "chalk that's damaged or doesn't fit the string is dropped, and nothing else is lost" {
  tab = open_in_silence("/?level=2")
  chalk(tab, [3])
  go_to_level(tab, 1)
  press_pegs(tab, [top_peg])
  chalk(tab, [2, 6])
  tab.click("Hint")

  // Players' browsers hold this text.
  (key, kept) = ("unfinished/chalk/Level 1", `{"joints":[2,6]}`)
  expect tab.stored(:local, key) == kept
  tab.store(
    :local,
    key,
    each(
      ["8", "0", "-1", "1.5", "null", "9".repeat(30), "6]"].map(it => kept.replace("6", it)) + [""]
    ),
  )
  tab.reload()
  expect wound_count(tab) == 1 and marks(tab).is_empty()
  win(tab, first_answer)
  expect remark(tab) == plain_win
  go_to_level(tab, 2)
  expect marks(tab) == ["Joint 3, ahead"]
}

test "an encore keeps its chalk apart from the level of its number" {
  tab = open_tab("/?encore=1")
  chalk(tab, [4])
  tab.visit("/?level=1")
  expect marks(tab).is_empty()
  tab.visit("/?encore=1")
  expect marks(tab) == ["Joint 4, ahead"]
}

test "with storage full, chalk lasts in its tab with no notice, and can still be wiped for good" {
  tab = open_tab("/?level=2")
  chalk(tab, [2])
  tab.set_storage_full(true)
  chalk(tab, [5])
  go_to_level(tab, 1)
  tab.back()
  expect marks(tab).size == 2 and not tab.has_text(css("body"), "couldn't be saved")
  tab.reload()
  expect marks(tab) == ["Joint 2, ahead"]
  tab.click("Wipe chalk")
  tab.reload()
  expect marks(tab).is_empty()
}

test "chalk gives up its room to a win before a winding or a hint does" {
  set_time_limit(2m)
  tab = open_tab("/?level=2")
  tab.click("Hint")
  press_pegs(tab, [at(5, -1), at(7, -1)])
  chalk(tab, [2])
  go_to_level(tab, 3)
  chalk(tab, [1, 2, 3, 4, 5, 6, 7, 8, 9])
  go_to_level(tab, 1)
  press_pegs(tab, first_answer)
  tab.store(:local, first_draft_key, none)

  leave_room(tab, 0)
  bite_and_wait(tab)
  expect not warns_of_unsaved_win(tab)
  keys = tab.stored_keys(:local)
  expect keys.has("unfinished/hint/Level 2") and keys.has("unfinished/winding/Level 2")
  expect not keys.has("unfinished/chalk/Level 3")

  // It lasts in this tab.
  go_to_level(tab, 3)
  expect marks(tab).size == 9
}

test "if a winding has to give up its room to a win, so has all the chalk" {
  tab = open_tab("/?level=2")
  press_pegs(tab, [at(5, -1), at(7, -1)])
  chalk(tab, [2])
  go_to_level(tab, 1)
  leave_room(tab, 0)
  win(tab, first_answer)
  tab.visit("/?level=2")
  expect wound_count(tab) == 0 and marks(tab).is_empty() and award(tab, 1) == :star
}

test "with storage full, a win's winding lasts in its tab, and a reload finds the last that fitted" {
  tab = open_tab("/?level=8")
  win(tab, eighth_answer)
  tab.click("See my winding")
  press_pegs(tab, [spare_eighth_peg])
  tab.set_storage_full(true)
  bite_and_wait(tab)
  go_to_level(tab, 1)
  tab.back()
  tab.click("How I won")
  expect wound_count(tab) == 6
  tab.reload()
  tab.click("How I won")
  expect wound_count(tab) == 5
}

test "a win's winding that doesn't fit gets no notice, and takes nothing else's room" {
  tab = open_tab("/?level=2")
  chalk(tab, [2])
  go_to_level(tab, 1)
  leave_room(tab, 100)
  win(tab, first_answer)
  expect not tab.has_text(css("body"), "couldn't be saved")
  go_to_level(tab, 2)
  tab.back()
  expect tab.is_enabled("How I won")
  tab.reload()
  expect not tab.is_visible("How I won") and award(tab, 1) == :star
  go_to_level(tab, 2)
  expect marks(tab) == ["Joint 2, ahead"]
}

// These wins are stored by hand, since a real one adds a note that `leave_room` can't count.
fn store_wins(tab: BrowserTab, numbers: [programme.LevelNumber]) {
  bills = numbers.map(number => programme.Bill.level(number))
  tab.store(:local, "progress", json.encode(Progress {
    solved: Set.of(bills.map(it => it.label())),
  }))

  for bill in bills {
    tab.store(:local, "unfinished/answer/{bill.label()}", json.encode(winning_draft(bill, true)))
  }
}

test "another level's remembered winding gives up its room to a win, but only if nothing else can" {
  set_time_limit(2m)
  tab = open_tab("/?level=3")
  store_wins(tab, [2])
  other = each("Hint", "Joint 1", "")
  if other != "" { tab.click(other) }
  go_to_level(tab, 1)
  leave_room(tab, 0)
  win(tab, first_answer)
  expect not warns_of_unsaved_win(tab)
  go_to_level(tab, 2)
  expect tab.is_enabled("How I won")
  tab.reload()
  expect tab.is_visible("How I won") == (other != "")
  expect award(tab, 1) == :star and award(tab, 2) == :tick
}

test "a level's own remembered winding gives up its room to a new win before another level's does" {
  tab = open_tab("/?level=1")
  store_wins(tab, [1, 2])
  leave_room(tab, 0)
  win(tab, first_answer)
  tab.visit("/?level=2")
  expect award(tab, 1) == :star and tab.is_enabled("How I won")
}
