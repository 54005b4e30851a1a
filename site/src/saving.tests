// Checks what the browser has stored against a plain record of the wins that it should have.
import json
import random
import test_tabs { BrowserTab, open_tab }
import ./playing { go_to_level, open_in_silence, warns_of_unsaved_win, win }
import ./progress { Progress }
import ./samples { answer_to }

with test_tabs

fn stored_awards(tab: BrowserTab) -> Set<Text> {
  saved = json.decode<Progress>(tab.stored(:local, "progress") else "\{}")
  var awards = Set<Text>()
  for label in saved.solved { awards.add("{label} solved") }
  for label in saved.starred { awards.add("{label} starred") }
  awards
}

// Each turn wins a new level, so that any win that's lost is missed.
test "a win that fits saves all that its tab has won, and erases nothing, and any other says so" {
  set_time_limit(2m)
  var rng = random.new(each(0..8))
  tabs = [open_in_silence("/"), open_tab("/")]
  var expected = Set<Text>(), since_reload: List<List<Text>> = [[], []]
  var is_unsaved = [false, false]
  for number in 1..=12 {
    (which, is_full, takes_hint) = (rng.below(2), rng.below(3) == 0, rng.below(3) == 0)
    tab = tabs[which]
    if rng.below(6) == 0 {
      tab.reload()
      since_reload[which].clear()
    }

    tab.set_storage_full(is_full)
    go_to_level(tab, number)
    if takes_hint { tab.click("Hint") }
    win(tab, answer_to(:level(number)))
    since_reload[which].push("Level {number} solved")
    if not takes_hint { since_reload[which].push("Level {number} starred") }
    if not is_full {
      for award in since_reload[which] { expected.add(award) }
    }

    expect stored_awards(tab) == expected
    if number % 4 != 0 and tab.is_visible("Dismiss") { tab.click("Dismiss") }

    // The other tab's applause, if it's still showing, has to stay true as well.
    is_unsaved[which] = is_full
    for i, each_tab in tabs { expect warns_of_unsaved_win(each_tab) == is_unsaved[i] }
  }
}
