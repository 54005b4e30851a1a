// What the page does when the browser's storage is full.
import json
import random
import test_tabs { BrowserTab, css, open_blank_tab, open_tab }
import ./playing {
  Award, award, bite_and_wait, chalk, go_to_level, is_wound_round, marks, open_in_silence,
  plain_win, press_pegs, remark, solved_levels, store_wins, warns_of_unsaved_win, win, wound_count,
}
import ./progress { Progress }
import ./samples { answer_to, at, eighth_answer, first_answer, second_answer, spare_eighth_peg }

with test_tabs

// First, a win that doesn't fit.

const unsaved_notice = "Your changes couldn't be saved on this device."

// Level 3 was won earlier, and level 1 is won now, with no room to save it.
fn win_with_storage_full() -> BrowserTab {
  tab = open_blank_tab()
  tab.store(:local, "progress", `{"solved":["Level 3"],"starred":[]}`)
  tab.visit("/?level=1")
  tab.set_storage_full(true)
  press_pegs(tab, first_answer)
  expect not tab.is_visible(unsaved_notice)
  bite_and_wait(tab)
  tab
}

test "with storage full, a win lasts until a reload, the player is told, and older wins are safe" {
  tab = win_with_storage_full()
  expect remark(tab).starts_with("That's the way to do it!") and tab.is_visible(unsaved_notice)
  expect solved_levels(tab) == ["1 First Bite", "3 The Long Way Round"]
  tab.reload()
  expect solved_levels(tab) == ["3 The Long Way Round"]
}

test "the game goes on while storage stays full" {
  tab = win_with_storage_full()
  tab.click("Next level")
  win(tab, second_answer)
  expect solved_levels(tab) == ["1 First Bite", "2 The Sidestep", "3 The Long Way Round"]
}

test "a win that can't be saved says so, even after the notice was dismissed" {
  tab = win_with_storage_full()
  tab.click("Dismiss")
  tab.click("Next level")
  for peg in second_answer {
    press_pegs(tab, [peg])
    expect not tab.has_text(css("body"), "couldn't be saved")
  }

  bite_and_wait(tab)
  expect tab.has_text(css("body"), "couldn't be saved") and warns_of_unsaved_win(tab)
}

test "a second bite says again that its win wasn't saved, until there's room" {
  tab = win_with_storage_full()
  tab.click("Dismiss")
  for is_full in [true, false] {
    tab.set_storage_full(is_full)
    tab.click("See my winding")
    expect not warns_of_unsaved_win(tab)
    bite_and_wait(tab)
    expect warns_of_unsaved_win(tab) == is_full
  }
}

test "once there's room, the next win also saves the one that didn't fit" {
  tab = win_with_storage_full()
  tab.set_storage_full(false)
  tab.click("Next level")
  win(tab, second_answer)
  expect tab.stored(:local, "progress")
    == `{"solved":["Level 3","Level 1","Level 2"],"starred":["Level 1","Level 2"]}`
}

test "once there's room, wins are saved even if another tab has saved meanwhile" {
  tab = win_with_storage_full()
  tab.set_storage_full(false)
  tab.store(:local, "progress", `{"solved":["Level 3","Level 5"],"starred":["Level 5"]}`)
  tab.click("Next level")
  win(tab, second_answer)
  expect tab.stored(:local, "progress")
    == `{"solved":["Level 3","Level 5","Level 1","Level 2"],"starred":["Level 5","Level 1","Level 2"]}`
  expect not tab.is_visible(unsaved_notice)
}

test "a win that didn't fit is saved with the next, after storage is cleared to make room" {
  tab = win_with_storage_full()
  tab.set_storage_full(false)
  tab.store(:local, "progress", none)
  tab.click("Next level")
  win(tab, second_answer)
  tab.reload()
  expect solved_levels(tab) == ["1 First Bite", "2 The Sidestep", "3 The Long Way Round"]
}

test "a win that didn't fit never replaces a save that this version can't keep whole" {
  tab = win_with_storage_full()
  tab.set_storage_full(false)
  newer = each(`{"solved":["Level 5"],"starred":[],"best_time":9}`, `{"solved":5}`)
  tab.store(:local, "progress", newer)
  tab.click("Next level")
  win(tab, second_answer)
  expect tab.stored(:local, "progress") == newer and tab.is_visible(unsaved_notice)
  expect warns_of_unsaved_win(tab)
}

fn stored_awards(tab: BrowserTab) -> Set<Text> {
  saved = json.decode<Progress>(tab.stored(:local, "progress") else "\{}")
  var awards = Set<Text>()
  for label in saved.solved { awards.add("{label} solved") }
  for label in saved.starred { awards.add("{label} starred") }
  awards
}

// This checks what the browser has stored against a plain record of the wins that it should have.
// Each turn wins a new level, so that any win that's lost is missed.
test "a win that fits saves all that its tab has won, and erases nothing, and any other says so" {
  set_time_limit(2m)
  var rng = random.new(each(0..8))
  tabs = [open_in_silence("/"), open_tab("/")]
  var expected = Set<Text>(), since_reload: List<List<Text>> = [[], []]
  var is_unsaved = [false, false]
  for number in 1..=12 {
    (which, is_full, takes_hint) = (rng.below(2), rng.below(3) == 0, rng.below(3) == 0)
    tab = tabs[which]
    if rng.below(6) == 0 {
      tab.reload()
      since_reload[which].clear()
    }

    tab.set_storage_full(is_full)
    go_to_level(tab, number)
    if takes_hint { tab.click("Hint") }
    win(tab, answer_to(:level(number)))
    since_reload[which].push("Level {number} solved")
    if not takes_hint { since_reload[which].push("Level {number} starred") }
    if not is_full {
      for award in since_reload[which] { expected.add(award) }
    }

    expect stored_awards(tab) == expected
    if number % 4 != 0 and tab.is_visible("Dismiss") { tab.click("Dismiss") }

    // The other tab's applause, if it's still showing, has to stay true as well.
    is_unsaved[which] = is_full
    for i, each_tab in tabs { expect warns_of_unsaved_win(each_tab) == is_unsaved[i] }
  }
}

// Next, a hint, a winding, chalk or a last win that doesn't fit.

// Chromium lets a site store this many characters, counting its keys.
const quota = 5 * 1024 * 1024

fn leave_room(tab: BrowserTab, room: Int) {
  tab.store(:local, "filler", "")
  used = tab.stored_keys(:local).sum(key => Int(key.size) + (tab.stored(:local, key) else "").size)
  tab.store(:local, "filler", "x".repeat(quota - used - room))
}

test "with storage full, a hint still counts in its tab" {
  tab = open_tab("/?level=1")
  tab.set_storage_full(true)
  tab.click("Hint")
  go_to_level(tab, 2)
  tab.back()
  win(tab, first_answer)
  expect remark(tab) == plain_win
}

test "with storage full, a winding lasts in its tab, and a reload finds the last that fitted" {
  tab = open_tab("/?level=2")
  press_pegs(tab, [at(5, -1)])
  tab.set_storage_full(true)
  press_pegs(tab, [at(7, -1)])
  go_to_level(tab, 1)
  tab.back()
  expect wound_count(tab) == 2 and not tab.has_text(css("body"), "couldn't be saved")
  tab.reload()
  expect wound_count(tab) == 1
}

test "a winding that didn't fit gives way to another tab's later move" {
  (first, second) = (open_tab("/?level=2"), open_tab("/?level=2"))
  first.set_storage_full(true)
  press_pegs(first, [at(5, -1), at(7, -1)])
  first.set_storage_full(false)
  press_pegs(second, [at(6, 2)])
  expect wound_count(first) == 2
  go_to_level(first, 1)
  first.back()
  expect wound_count(first) == 1
}

test "a hinted winding that didn't fit stays hinted, though another tab wins its level" {
  (first, second) = (open_tab("/?level=1"), open_tab("/?level=1"))
  win(second, first_answer)
  second.click("See my winding")
  first.click("Hint")
  first.set_storage_full(true)
  press_pegs(first, first_answer)
  go_to_level(first, 2)
  first.set_storage_full(false)
  bite_and_wait(second)
  first.back()
  bite_and_wait(first)
  expect remark(first) == plain_win
}

test "with storage full, chalk lasts in its tab with no notice, and can still be wiped for good" {
  tab = open_tab("/?level=2")
  chalk(tab, [2])
  tab.set_storage_full(true)
  chalk(tab, [5])
  go_to_level(tab, 1)
  tab.back()
  expect marks(tab).size == 2 and not tab.has_text(css("body"), "couldn't be saved")
  tab.reload()
  expect marks(tab) == ["Joint 2, ahead"]
  tab.click("Wipe chalk")
  tab.reload()
  expect marks(tab).is_empty()
}

test "with storage full, a move after a win keeps the chalk in its tab" {
  tab = open_tab("/?level=1")
  chalk(tab, [2])
  tab.set_storage_full(true)
  win(tab, first_answer)
  tab.click("See my winding")
  tab.click("Start over")
  go_to_level(tab, 2)
  tab.back()
  expect marks(tab) == ["Joint 2, ahead"]
}

test "with storage full, a last win lasts in its tab, and a reload finds the last that fitted" {
  tab = open_tab("/?level=8")
  win(tab, eighth_answer)
  tab.click("See my winding")
  press_pegs(tab, [spare_eighth_peg])
  tab.set_storage_full(true)
  bite_and_wait(tab)
  go_to_level(tab, 1)
  tab.back()
  tab.click("How I won")
  expect wound_count(tab) == 6
  tab.reload()
  tab.click("How I won")
  expect wound_count(tab) == 5
}

test "a last win that doesn't fit gets no notice, and takes nothing else's room" {
  tab = open_tab("/?level=2")
  chalk(tab, [2])
  go_to_level(tab, 1)
  leave_room(tab, 100)
  win(tab, first_answer)
  expect not tab.has_text(css("body"), "couldn't be saved")
  go_to_level(tab, 2)
  tab.back()
  expect tab.is_enabled("How I won")
  tab.reload()
  expect not tab.is_visible("How I won") and award(tab, 1) == :star
  go_to_level(tab, 2)
  expect marks(tab) == ["Joint 2, ahead"]
}

// Last, what gives up its room to a win.

// Level 2 is left with a hint and a winding, which may take the last of the room.
fn win_after_leaving_second_level(room: Int) -> BrowserTab {
  tab = open_tab("/?level=2")
  leave_room(tab, room)
  tab.click("Hint")
  press_pegs(tab, [at(5, -1), at(7, -1)])
  go_to_level(tab, 1)
  win(tab, first_answer)
  tab
}

test "a win is saved whenever it would have fitted without the windings and hints" {
  set_time_limit(2m)
  needed = `progress{"solved":["Level 1"],"starred":["Level 1"]}`.size
  room = each(needed - 1, needed, 150, 180, 400)

  // A slot stores a note of its own that tests can't see, so only a plain win shows what fits.
  plain = open_tab("/?level=1", browser: "another")
  press_pegs(plain, first_answer)
  plain.store(:local, "unfinished/winding/Level 1", none)
  leave_room(plain, room)
  bite_and_wait(plain)
  is_saved = plain.stored(:local, "progress") is not none
  expect room == 150 or is_saved == (room >= needed)

  tab = win_after_leaving_second_level(room)
  expect warns_of_unsaved_win(tab) == not is_saved and tab.is_visible("Dismiss") == not is_saved

  // Whatever gave up its room lasts in this tab.
  go_to_level(tab, 2)
  expect wound_count(tab) == 2
  tab.visit("/?level=3")
  expect award(tab, 1) == if is_saved { Award.star } else { Award.no_award }
}

test "a win that can't be saved at all leaves the other levels' windings and hints stored" {
  tab = open_tab("/?level=2")
  tab.click("Hint")
  press_pegs(tab, [at(5, -1), at(7, -1)])
  go_to_level(tab, 1)
  tab.set_storage_full(true)
  win(tab, first_answer)
  expect warns_of_unsaved_win(tab)
  tab.visit("/?level=2")
  expect wound_count(tab) == 2 and tab.stored(:local, "unfinished/hint/Level 2") is not none
}

test "chalk gives up its room to a win before a winding or a hint does" {
  set_time_limit(2m)
  tab = open_tab("/?level=2")
  tab.click("Hint")
  press_pegs(tab, [at(5, -1), at(7, -1)])
  chalk(tab, [2])
  go_to_level(tab, 3)
  chalk(tab, [1, 2, 3, 4, 5, 6, 7, 8, 9])
  go_to_level(tab, 1)
  press_pegs(tab, first_answer)
  tab.store(:local, "unfinished/winding/Level 1", none)

  leave_room(tab, 0)
  bite_and_wait(tab)
  expect not warns_of_unsaved_win(tab)
  keys = tab.stored_keys(:local)
  expect keys.has("unfinished/hint/Level 2") and keys.has("unfinished/winding/Level 2")
  expect not keys.has("unfinished/chalk/Level 3")

  // It lasts in this tab.
  go_to_level(tab, 3)
  expect marks(tab).size == 9
}

test "if a winding has to give up its room to a win, so has all the chalk" {
  tab = open_tab("/?level=2")
  press_pegs(tab, [at(5, -1), at(7, -1)])
  chalk(tab, [2])
  go_to_level(tab, 1)
  leave_room(tab, 0)
  win(tab, first_answer)
  tab.visit("/?level=2")
  expect wound_count(tab) == 0 and marks(tab).is_empty() and award(tab, 1) == :star
}

test "a winding gives up its room to a win before a hint does" {
  tab = win_after_leaving_second_level(210)
  tab.visit("/?level=2")
  expect wound_count(tab) == 0
  win(tab, second_answer)
  expect remark(tab) == plain_win
}

// From here on, earlier wins are stored by hand, since a real one adds a note that `leave_room`
// can't count.
test "another level's last win gives up its room to a win, but only if nothing else can" {
  set_time_limit(2m)
  tab = open_tab("/?level=3")
  store_wins(tab, [2])
  other = each("Hint", "Joint 1", "")
  if other != "" { tab.click(other) }
  go_to_level(tab, 1)
  leave_room(tab, 0)
  win(tab, first_answer)
  expect not warns_of_unsaved_win(tab)
  go_to_level(tab, 2)
  expect tab.is_enabled("How I won")
  tab.reload()
  expect tab.is_visible("How I won") == (other != "")
  expect award(tab, 1) == :star and award(tab, 2) == :tick
}

test "a level's own last win gives up its room to a new win before another level's does" {
  tab = open_tab("/?level=1")
  store_wins(tab, [1, 2])
  leave_room(tab, 0)
  win(tab, first_answer)
  tab.visit("/?level=2")
  expect award(tab, 1) == :star and tab.is_enabled("How I won")
}

test "a level's own last win gives up its room to a new win before a winding or a hint" {
  tab = open_tab("/?level=2")
  store_wins(tab, [1])
  tab.click("Hint")
  press_pegs(tab, second_answer[..2])
  go_to_level(tab, 1)
  leave_room(tab, 0)
  win(tab, first_answer)
  expect not tab.has_text(css("body"), "couldn't be saved")
  tab.reload()
  expect award(tab, 1) == :star and not tab.is_visible("How I won")
  go_to_level(tab, 2)
  expect is_wound_round(tab, second_answer[..2])
  win(tab, second_answer[2..])
  expect remark(tab) == plain_win
}

test "a key that this version doesn't know gives up its room before another level's last win" {
  tab = open_tab("/?level=1")
  store_wins(tab, [2])
  tab.store(:local, "unfinished/sausages", "x".repeat(40))
  leave_room(tab, 0)
  win(tab, first_answer)
  tab.visit("/?level=2")
  expect award(tab, 1) == :star and tab.is_enabled("How I won")
  expect tab.stored(:local, "unfinished/sausages") is none
}
