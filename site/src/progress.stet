// Which levels the player has solved. This is saved in the browser.
import json { Json }
import ./programme { Bill, level_count }

pub data Progress { solved: Set<Text> = Set() }
pub Progress is Json

pub fn Progress.has_solved(self, bill: Bill) -> Bool { @solved.has(bill.label()) }

pub fn Progress.record_win(edit self, bill: Bill) {
  claim @has_solved(bill)
  claim every label in old @solved { @solved.has(label) }

  @solved.add(bill.label())
}

// Where someone who comes back to the game picks it up.
pub fn Progress.first_unsolved(self) -> Bill {
  for number in 1..=level_count {
    if not @has_solved(:level(number)) { return :level(number) }
  }

  :level(1)
}
