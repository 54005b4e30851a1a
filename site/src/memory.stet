// What the browser remembers of a level: its hint, its winding and its chalk until it's next won,
// and its last win, which only another win replaces.
import json
import ./kept_chalk
import ./programme { Bill }
import ./round { Round, is_won }
import ./shelf
import ./stored_winding { StoredWinding }

// Any text counts, so a damaged one doesn't give a star away.
pub fn is_hinted(bill: Bill) -> Bool { shelf.recall(:hint, bill) is not none }

pub fn kept_winding(bill: Bill) -> StoredWinding? {
  json.try_decode<StoredWinding>(try shelf.recall(:winding, bill))
}

pub fn kept_last_win(bill: Bill) -> StoredWinding? {
  json.try_decode<StoredWinding>(try shelf.recall(:last_win, bill))
}

pub fn keep_hint(bill: Bill) { shelf.store(:hint, bill, "true") }

// Saves whatever the player has just done to the chalk or the string.
pub fn keep_changes(before: Round, after: Round) {
  if after.chalk != before.chalk { keep_chalk(after) }
  if after.has_moved_since(before) {
    keep_winding(after)
    if kept_chalk.redeem_receipt(after) { keep_chalk(after) }
  }
}

fn keep_winding(moved: Round) {
  renew_hint(moved)
  is_at_hook = moved.wound.laid_count() == 0
  shelf.store(
    :winding,
    moved.bill,
    if is_at_hook { none } else { json.encode(moved.stored_winding()) },
  )
}

fn keep_chalk(chalked: Round) {
  renew_hint(chalked)
  kept_chalk.keep(chalked.bill, chalked.chalk)
}

// A win may have cleared the level's hint since this visit had it.
fn renew_hint(round: Round) {
  if round.was_hinted { keep_hint(round.bill) }
}

// Clears all that a win puts an end to.
pub fn forget(bill: Bill) {
  kept_chalk.clear(bill)
  shelf.store(:winding, bill, none)
  shelf.store(:hint, bill, none)
}

// Stores all that a win leaves behind.
pub fn keep_win(won: Round) {
  proved require is_won(won)

  shelf.store(:last_win, won.bill, json.encode(won.stored_winding()))
  kept_chalk.leave_note(won)
}
