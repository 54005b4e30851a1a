// A level's chalk in storage, and what a win does to it.
//
// A win clears the chalk, though its tab still shows the marks. That tab's next move keeps them
// again, unless anyone has changed the chalk since. To tell, the win leaves a dated note in their
// place. Any change to the chalk replaces the note and another win doesn't, so while the same note
// is there, nothing has changed.
import json
import ./chalk { Chalk }
import ./programme { Bill }
import ./round { Round }
import ./shelf

const note_prefix = "cleared at "

// Damaged text counts as nothing.
type Kept = nothing | marks(Chalk) | cleared(note: Text)

// Which note stands in for which marks. A later visit that finds the note begins with no marks, so
// it never matches.
data Receipt { bill: Bill, marks: Chalk, note: Text }

// This is held from a win that clears marks until this tab's next move.
var receipt: Receipt? = none

fn read(bill: Bill) -> Kept {
  text = shelf.recall(:chalk, bill) else return :nothing
  if text.starts_with(note_prefix) { return :cleared(text) }
  :marks(json.try_decode<Chalk>(text) else return :nothing)
}

fn receipt_for(round: Round) -> Receipt? {
  :cleared(note) = read(round.bill) else return none
  Receipt { bill: round.bill, marks: round.chalk, note }
}

pub fn recall(bill: Bill) -> Chalk? {
  match read(bill) {
    :marks(chalk) => chalk
    :nothing | :cleared(_) => none
  }
}

// Wiped chalk is stored too, so that it overtakes what didn't fit in another tab.
pub fn keep(bill: Bill, chalk: Chalk) {
  // The old marks go even if there's no room to store anything.
  if chalk.joints.is_empty() { shelf.store(:chalk, bill, none) }
  shelf.store(:chalk, bill, json.encode(chalk))
}

// This comes before a win is saved, to free the marks' room.
pub fn clear(bill: Bill) {
  if read(bill) is not :cleared(_) { shelf.store(:chalk, bill, none) }
}

// This comes after, so that the note can't take the win's room.
pub fn leave_note(won: Round) {
  if won.chalk.joints.is_empty() { return }
  if read(won.bill) is not :cleared(_) {
    shelf.store(:chalk, won.bill, "{note_prefix}{Clock.now()}")
  }

  @receipt = receipt_for(won)
}

// Returns true if this move has to keep its marks again.
pub fn redeem_receipt(moved: Round) -> Bool {
  held = @receipt.take() else return false
  receipt_for(moved) == held
}
