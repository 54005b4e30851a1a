// What the browser remembers of a level: its hint, its winding and its chalk until it's next won,
// and the winding of its last win, which only another win replaces.
import json
import ./chalk { Chalk }
import ./draft { Draft }
import ./programme { Bill }
import ./round { Round, is_won }
import ./shelf

const note_prefix = "cleared at "

// Any text counts, so a damaged one doesn't give a star away.
pub fn is_hinted(bill: Bill) -> Bool { shelf.recall(:hint, bill) is not none }

pub fn keep_hint(bill: Bill) { shelf.store(:hint, bill, "true") }

pub fn kept_draft(bill: Bill) -> Draft? { json.try_decode<Draft>(try shelf.recall(:winding, bill)) }

pub fn keep_move(moved: Round) {
  // A win may have cleared the level's hint since this visit had it.
  if moved.was_hinted { keep_hint(moved.bill) }
  is_at_hook = moved.wound.laid_count() == 0
  shelf.store(:winding, moved.bill, if is_at_hook { none } else { json.encode(moved.draft()) })
}

pub fn kept_chalk(bill: Bill) -> Chalk? { json.try_decode<Chalk>(try shelf.recall(:chalk, bill)) }

// Wiped chalk is stored too, so that it overtakes what didn't fit in another tab.
pub fn keep_chalk(chalked: Round) {
  if chalked.was_hinted { keep_hint(chalked.bill) }

  // The old marks go even if there's no room to store anything.
  if chalked.chalk.joints.is_empty() { shelf.store(:chalk, chalked.bill, none) }
  shelf.store(:chalk, chalked.bill, json.encode(chalked.chalk))
}

// A win that clears marks leaves a dated note in their place, which reads as no chalk. Any change
// to the chalk replaces the note and another win doesn't, so while it's there, nothing has changed.
fn clearing_note(bill: Bill) -> Text? {
  text = try shelf.recall(:chalk, bill)
  if text.starts_with(note_prefix) { text } else { none }
}

// Returns the note, or none if there are no marks to restore.
pub fn note_clearing(won: Round) -> Text? {
  if won.chalk.joints.is_empty() { return none }
  if clearing_note(won.bill) is none { shelf.store(:chalk, won.bill, "{note_prefix}{Clock.now()}") }
  clearing_note(won.bill)
}

// Keeps the chalk that a win cleared, unless another tab has changed it since.
pub fn restore_chalk(won: Round, note: Str) {
  if clearing_note(won.bill) == note { keep_chalk(won) }
}

pub fn kept_answer(bill: Bill) -> Draft? {
  json.try_decode<Draft>(try shelf.recall(:last_win, bill))
}

pub fn keep_answer(won: Round) {
  proved require is_won(won)

  shelf.store(:last_win, won.bill, json.encode(won.draft()))
}

pub fn forget(bill: Bill) {
  if clearing_note(bill) is none { shelf.store(:chalk, bill, none) }
  shelf.store(:winding, bill, none)
  shelf.store(:hint, bill, none)
}
